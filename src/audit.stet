// Runs every check on a suite.
import ./suite { Suite }
import ./vanished

// Entries and machines are given by their positions in the suite.
pub data Findings { vanished: List<Int> }

pub fn Findings.is_empty(self) -> Bool { @vanished.is_empty() }

pub fn run(suite: Suite) -> Findings { Findings { vanished: vanished.find(suite) } }

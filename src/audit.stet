// Runs every check on a suite. The claims on `run` are the checker's promises.
import ./conflicts { Conflict, lists_clashes_of }
import ./never_run { NeverRun, never_runs }
import ./redundancy
import ./suite { Suite, positions_in }
import ./vanished { has_vanished }

// Entries and machines are given by their positions in the suite.
pub data Findings {
  conflicts: List<Conflict>,
  vanished: List<Int>,
  redundant: List<Int>,
  never_run: List<NeverRun>,
}

pub fn Findings.is_clean(self) -> Bool {
  @conflicts.is_empty()
    and @vanished.is_empty()
    and @redundant.is_empty()
    and @never_run.all(found => found.is_deliberate)
}

pub fn run(suite: Suite) -> Findings {
  claim every at, entry in suite.entries {
    result.vanished.has(at) == has_vanished(suite, entry.path)
  }

  claim every conflict in result.conflicts {
    conflict.is_real(suite) and not result.vanished.has(conflict.later)
  }

  claim every at in 0..suite.entries.size {
    result.vanished.has(at) or lists_clashes_of(result.conflicts, suite, at)
  }

  claim every test in suite.tests {
    never_runs(suite, test) == any found in result.never_run { found.tests.has(test) }
  }

  claim every removed: List<Int> {
    if every at in removed { result.redundant.has(at) } {
      redundancy.changes_nothing(suite, removed)
    }
  }

  gone = vanished.find(suite)
  current = without(positions_in(suite.entries), gone)
  clashes = conflicts.find(suite, current)
  undisputed = without(
    without(current, clashes.map(clash => clash.earlier)),
    clashes.map(clash => clash.later),
  )
  Findings {
    conflicts: clashes,
    vanished: gone,
    redundant: redundancy.find(suite, undisputed),
    never_run: never_run.find(suite),
  }
}

fn without(positions: [Int], unwanted: [Int]) -> List<Int> {
  claim every at: Int {
    result.has(at) == (positions.has(at) and not unwanted.has(at))
  }

  lookup = Set.of(unwanted)
  positions.filter(at => not lookup.has(at))
}

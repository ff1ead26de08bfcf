// Runs every check on a suite. The claims on `run` are the checker's promises.
import ./conflicts { Conflict, are_in_order, clash_on, is_in_conflict, lists_clashes_of }
import ./never_run { NeverRun, never_runs }
import ./positions { is_rising, positions_in }
import ./redundancy
import ./suite { Suite }
import ./vanished { has_vanished }

// Entries and machines are given by their positions in the suite.
pub data Findings {
  conflicts: List<Conflict>,
  vanished: List<Int>,
  redundant: List<Int>,
  never_run: List<NeverRun>,
}

pub fn run(suite: Suite) -> Findings {
  claim every at, entry in suite.entries {
    result.vanished.has(at) == has_vanished(suite, entry.path)
  }

  claim every conflict in result.conflicts {
    conflict.is_real(suite) and not result.vanished.has(conflict.later)
  }

  claim every at in 0..suite.entries.size {
    result.vanished.has(at) or lists_clashes_of(result.conflicts, suite, at)
  }

  claim every test in suite.tests {
    never_runs(suite, test) == any found in result.never_run { found.tests.has(test) }
  }

  claim every found in result.never_run { found.is_real(suite) }

  claim every removed: List<Int> {
    if every at in removed { result.redundant.has(at) } {
      redundancy.changes_nothing(suite, removed)
    }
  }

  // A line that isn't reported at all is needed, so no other line could be called redundant too.
  claim every at in 0..suite.entries.size {
    result.vanished.has(at)
      or is_in_conflict(suite, at)
      or result.redundant.has(at)
      or redundancy.is_needed(suite, result.redundant, at)
  }

  // Nothing is listed twice, and an entry has at most one kind of finding.
  claim are_in_order(result.conflicts)
    and is_rising(result.vanished)
    and is_rising(result.redundant)
  claim every at in result.vanished { 0 <= at < suite.entries.size }
  claim every at in result.redundant {
    0 <= at < suite.entries.size and not result.vanished.has(at) and not is_in_conflict(suite, at)
  }

  gone = vanished.find(suite)
  current = without(positions_in(suite.entries), gone)
  clashes = conflicts.find(suite, current)
  undisputed = undisputed_among(suite, current, clashes)
  Findings {
    conflicts: clashes,
    vanished: gone,
    redundant: redundancy.find(suite, undisputed),
    never_run: never_run.find(suite),
  }
}

fn undisputed_among(suite: Suite, current: [Int], clashes: [Conflict]) -> List<Int> {
  proved require every clash in clashes { clash.is_real(suite) }
  proved require every at in current { lists_clashes_of(clashes, suite, at) }
  proved require every at in current {
    every other, entry in suite.entries {
      if 0 <= at < suite.entries.size and entry.path == suite.entries[at].path {
        current.has(other)
      }
    }
  }

  claim every at: Int {
    result.has(at) == (current.has(at) and not is_in_conflict(suite, at))
  }

  claim if is_rising(current) { is_rising(result) }

  prove every clash in clashes {
    clash_on(suite, clash.earlier, clash.later, clash.machines[0])
  }

  without(without(current, clashes.map(clash => clash.earlier)), clashes.map(clash => clash.later))
}

fn without(positions: [Int], unwanted: [Int]) -> List<Int> {
  claim every at: Int {
    result.has(at) == (positions.has(at) and not unwanted.has(at))
  }

  claim if is_rising(positions) { is_rising(result) }

  lookup = Set.of(unwanted)
  positions.filter(at => not lookup.has(at))
}

// Runs every check on a suite. The claims on `run` are the checker's promises.
import ./clashes
import ./conflicts {
  Conflict, are_in_conflict, are_in_order, clash_on, is_in_conflict, lists_conflicts_of, lists_pair,
  tie_on,
}
import ./never_run { NeverRun, is_disabled_by_accident, never_runs }
import ./positions { is_rising, positions_in, without }
import ./precedence { dispute }
import ./redundancy { is_needed }
import ./suite { Suite }
import ./ties
import ./vanished { has_vanished }

// Entries and machines are given by their positions in the suite.
pub data Findings {
  entries: List<Int>,  // All those that the findings are about.
  conflicts: List<Conflict>,
  vanished: List<Int>,
  redundant: List<Int>,
  never_run: List<NeverRun>,
}

// Whether every entry has a test, is in no conflict and is needed, and no test is lost by accident.
pub spec fn is_sound(suite: Suite) -> Bool {
  (every at, entry in suite.entries {
    not has_vanished(suite, entry.path)
      and not is_in_conflict(suite, at)
      and is_needed(suite, [], at)
  }) and every test in suite.tests { not is_disabled_by_accident(suite, test) }
}

pub spec fn Findings.is_clean(self) -> Bool {
  @conflicts.is_empty()
    and @vanished.is_empty()
    and @redundant.is_empty()
    and every found in @never_run { found.is_deliberate }
}

pub fn run(suite: Suite) -> Findings {
  claim result.entries == positions_in(suite.entries)
  claim every at, entry in suite.entries {
    result.vanished.has(at) == has_vanished(suite, entry.path)
  }

  claim every conflict in result.conflicts {
    conflict.is_real(suite) and not result.vanished.has(conflict.later)
  }

  claim every at in 0..suite.entries.size {
    result.vanished.has(at) or lists_conflicts_of(result.conflicts, suite, at)
  }

  // No test is left with two expectations on a machine without a word about it.
  claim every test in suite.tests {
    every machine in 0..suite.machines.size {
      every later in 0..suite.entries.size {
        every earlier in 0..later {
          if dispute(suite, [], earlier, later, test, machine) {
            lists_pair(result.conflicts, earlier, later)
          }
        }
      }
    }
  } by {
    conflicts.a_dispute_is_a_conflict(suite, earlier, later, test, machine)
    prove lists_conflicts_of(result.conflicts, suite, later)
  }

  claim every test in suite.tests {
    never_runs(suite, test) == any found in result.never_run { found.tests.has(test) }
  }

  claim every found in result.never_run { found.is_real(suite) }
  claim every test: Text { never_run.times_listed(result.never_run, test) <= 1 }

  claim every removed: List<Int> {
    if every at in removed { result.redundant.has(at) } {
      redundancy.is_harmless(suite, removed) and redundancy.adds_no_conflict(suite, removed)
    }
  }

  // A line that isn't reported at all is needed, so no other line could be called redundant too.
  claim every at in 0..suite.entries.size {
    result.vanished.has(at)
      or is_in_conflict(suite, at)
      or result.redundant.has(at)
      or is_needed(suite, result.redundant, at)
  }

  // Nothing is listed twice, and an entry has at most one kind of finding.
  claim are_in_order(result.conflicts)
    and is_rising(result.vanished)
    and is_rising(result.redundant)
  claim every at in result.vanished { 0 <= at < suite.entries.size }
  claim every at in result.redundant {
    0 <= at < suite.entries.size and not result.vanished.has(at) and not is_in_conflict(suite, at)
  }

  claim result.is_clean() == is_sound(suite)

  entries = positions_in(suite.entries)
  gone = vanished.find(suite)
  current = without(entries, gone)
  conflicting = find_conflicts(suite, current)
  proof conflicts.are_all_in_conflict(suite, conflicting)
  undisputed = undisputed_among(suite, current, conflicting)
  redundant = redundancy.find(suite, undisputed)
  disabled = never_run.find(suite)
  prove if gone.size > 0 { gone.has(gone[0]) and not is_sound(suite) }
  prove if conflicting.size > 0 { is_in_conflict(suite, conflicting[0].later) }

  prove if redundant.size > 0 {
    redundant.has(redundant[0]) and not is_needed(suite, [], redundant[0])
  }

  prove every found in disabled {
    found.is_deliberate
      or (suite.tests.has(found.tests[0]) and is_disabled_by_accident(suite, found.tests[0]))
  }

  Findings { entries, conflicts: conflicting, vanished: gone, redundant, never_run: disabled }
}

// `current` has the positions of the entries that haven't vanished.
fn find_conflicts(suite: Suite, current: [Int]) -> List<Conflict> {
  proved require is_rising(current)
  proved require every at, entry in suite.entries {
    has_vanished(suite, entry.path) or current.has(at)
  }

  claim are_in_order(result)
  claim every conflict in result { conflict.is_real(suite) and current.has(conflict.later) }
  claim every later in current { lists_conflicts_of(result, suite, later) }

  clashing = clashes.find(suite, current)
  tied = ties.find(suite)
  prove every clash in clashing {
    clash_on(suite, clash.earlier, clash.later, clash.machines[0])
  }

  prove every tie in tied {
    tie.test is some(test)
      and suite.tests.has(test)
      and tie_on(suite, tie.earlier, tie.later, test, tie.machines[0])
  }

  found = conflicts.merged(clashing, tied)
  prove every later in current {
    every earlier in 0..later {
      if are_in_conflict(suite, earlier, later) { lists_pair(found, earlier, later) }
    }
  } by {
    prove lists_pair(clashing, earlier, later) or lists_pair(tied, earlier, later)
  }

  found
}

fn undisputed_among(suite: Suite, current: [Int], conflicting: [Conflict]) -> List<Int> {
  proved require every conflict in conflicting { conflict.is_real(suite) }
  proved require every at in current { lists_conflicts_of(conflicting, suite, at) }
  proved require every at in current {
    every other in 0..suite.entries.size {
      if are_in_conflict(suite, at, other) { current.has(other) }
    }
  }

  claim every at: Int {
    result.has(at) == (current.has(at) and not is_in_conflict(suite, at))
  }

  claim if is_rising(current) { is_rising(result) }

  proof conflicts.are_all_in_conflict(suite, conflicting)
  without(
    without(current, conflicting.map(conflict => conflict.earlier)),
    conflicting.map(conflict => conflict.later),
  )
}

// Finds equally specific entries that contradict each other on a real machine.
import ./path_index { PathIndex }
import ./positions { is_rising, positions_in }
import ./precedence { decides, deciding }
import ./suite { Cohort, Suite }

// Two entries, and the machines on which they conflict, all by their positions in the suite. If
// their paths differ, `test` is the first that both decide, and the machines are that test's.
pub data Conflict { earlier: Int, later: Int, test: Text?, machines: List<Int> }

// Entries with the same path conflict wherever both match, even if others override them.
pub spec fn clash_on(suite: Suite, earlier: Int, later: Int, machine: Int) -> Bool {
  0 <= earlier < later < suite.entries.size
    and 0 <= machine < suite.machines.size
    and suite.entries[earlier].path == suite.entries[later].path
    and suite.entries[earlier].expectation != suite.entries[later].expectation
    and suite.entries[earlier].machines.has(machine)
    and suite.entries[later].machines.has(machine)
}

// Entries with different paths conflict only where both decide a test.
pub spec fn tie_on(suite: Suite, earlier: Int, later: Int, test: Str, machine: Int) -> Bool {
  0 <= earlier < later < suite.entries.size
    and 0 <= machine < suite.machines.size
    and suite.entries[earlier].path != suite.entries[later].path
    and suite.entries[earlier].expectation != suite.entries[later].expectation
    and decides(suite, [], earlier, test, machine)
    and decides(suite, [], later, test, machine)
}

pub spec fn is_in_conflict(suite: Suite, at: Int) -> Bool {
  any other in 0..suite.entries.size {
    any machine in 0..suite.machines.size {
      clash_on(suite, at, other, machine) or clash_on(suite, other, at, machine)
    }
  }
}

// Whether it lists exactly the machines that match both entries, each once and in the file's order.
pub spec fn Conflict.is_real(self, suite: Suite) -> Bool {
  @machines.size > 0 and is_rising(@machines) and every machine: Int {
    @machines.has(machine) == clash_on(suite, @earlier, @later, machine)
  }
}

// Whether they're in the order of their lines, so that no pair is listed twice.
pub spec fn are_in_order(conflicts: [Conflict]) -> Bool {
  every at, second in conflicts {
    every first in conflicts[..at] {
      first.later < second.later or (first.later == second.later and first.earlier < second.earlier)
    }
  }
}

// Returns the conflicts that the entries at `positions` have with earlier ones.
pub fn find(suite: Suite, positions: [Int]) -> List<Conflict> {
  proved require is_rising(positions)
  claim are_in_order(result)
  claim every conflict in result { conflict.is_real(suite) and positions.has(conflict.later) }
  claim every later in positions { lists_clashes_of(result, suite, later) }

  index = PathIndex(suite.entries)
  var found = List<Conflict>()
  for later in positions { found.append(conflicts_of(suite, index, later)) }

  (found + all_ties(suite)).sorted_by(conflict => (conflict.later, conflict.earlier))
}

pub spec fn lists_clashes_of(conflicts: [Conflict], suite: Suite, later: Int) -> Bool {
  every earlier in 0..later { lists_clash(conflicts, suite, earlier, later) }
}

spec fn lists_clash(conflicts: [Conflict], suite: Suite, earlier: Int, later: Int) -> Bool {
  every machine in 0..suite.machines.size {
    if clash_on(suite, earlier, later, machine) {
      any conflict in conflicts { conflict.earlier == earlier and conflict.later == later }
    }
  }
}

fn conflicts_of(suite: Suite, index: PathIndex, later: Int) -> List<Conflict> {
  require 0 <= later < suite.entries.size
  proved require index.is_of(suite.entries)
  claim every conflict in result { conflict.is_real(suite) and conflict.later == later }
  claim lists_clashes_of(result, suite, later)
  claim are_in_order(result)

  entry = suite.entries[later]
  var found = List<Conflict>()
  rivals = index.with_path(entry.path.text)
  for done, earlier in rivals {
    invariant every rival in rivals[..done] { lists_clash(found, suite, rival, later) }
    invariant are_in_order(found)
    invariant every conflict in found {
      conflict.later == later and rivals[..done].has(conflict.earlier)
    }

    other = suite.entries[earlier]
    if earlier >= later or other.expectation == entry.expectation { continue }
    machines = positions_in(suite.machines)
      .filter(machine => other.machines.has(machine) and entry.machines.has(machine))
    if machines.size > 0 {
      found.push(Conflict { earlier, later, test: none, machines })
    }
  }

  found
}

// Returns the conflicts between different paths. Cohorts are in the order of their first tests, so
// each pair is met first in the cohort of the test that it should name.
fn all_ties(suite: Suite) -> List<Conflict> {
  var found = Map<(Int, Int), Conflict>()
  for cohort in suite.cohorts {
    if cohort.entries.all(at => suite.entries[at].path.pattern is none) { continue }
    for machine in cohort.samples {
      for (earlier, later) in tied_pairs(suite, deciding(suite, cohort, machine)) {
        if not found.has((earlier, later)) {
          found[(earlier, later)] = describe_tie(suite, cohort, earlier, later)
        }
      }
    }
  }

  found.values()
}

fn tied_pairs(suite: Suite, winners: [Int]) -> List<(Int, Int)> {
  var pairs = List<(Int, Int)>()
  for later in winners {
    for earlier in winners {
      if earlier < later
          and suite.entries[earlier].expectation != suite.entries[later].expectation
          and suite.entries[earlier].path != suite.entries[later].path {
        pairs.push((earlier, later))
      }
    }
  }

  pairs
}

fn describe_tie(suite: Suite, cohort: Cohort, earlier: Int, later: Int) -> Conflict {
  machines = positions_in(suite.machines).filter(machine => {
    winners = deciding(suite, cohort, machine)
    winners.has(earlier) and winners.has(later)
  })

  Conflict { earlier, later, test: cohort.tests[0], machines }
}

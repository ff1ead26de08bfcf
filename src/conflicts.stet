// What a conflict is: equally specific entries that contradict each other on a real machine.
//
// There are two kinds, and each has its own search. A *clash* is between entries with the same path
// (clashes.stet), and a *tie* is between different paths (ties.stet).
import ./positions { is_rising }
import ./precedence { decides }
import ./suite { Suite }
import ./vanished { has_vanished }

part proofs/conflicts

// Two entries, and the machines on which they conflict, all by their positions in the suite. If
// their paths differ, `test` is the first that both decide, and the machines are that test's.
pub data Conflict { earlier: Int, later: Int, test: Text?, machines: List<Int> }

// Entries with the same path conflict wherever both match, even if others override them.
pub spec fn clash_on(suite: Suite, earlier: Int, later: Int, machine: Int) -> Bool {
  0 <= earlier < later < suite.entries.size
    and 0 <= machine < suite.machines.size
    and suite.entries[earlier].path == suite.entries[later].path
    and suite.entries[earlier].expectation != suite.entries[later].expectation
    and suite.entries[earlier].machines.has(machine)
    and suite.entries[later].machines.has(machine)
}

// Entries with different paths conflict only where both decide a test.
pub spec fn tie_on(suite: Suite, earlier: Int, later: Int, test: Str, machine: Int) -> Bool {
  0 <= earlier < later < suite.entries.size
    and 0 <= machine < suite.machines.size
    and suite.entries[earlier].path != suite.entries[later].path
    and suite.entries[earlier].expectation != suite.entries[later].expectation
    and decides(suite, [], earlier, test, machine)
    and decides(suite, [], later, test, machine)
}

pub spec fn are_tied(suite: Suite, earlier: Int, later: Int) -> Bool {
  any test in suite.tests {
    any machine in 0..suite.machines.size { tie_on(suite, earlier, later, test, machine) }
  }
}

pub spec fn are_in_conflict(suite: Suite, earlier: Int, later: Int) -> Bool {
  are_tied(suite, earlier, later)
    or any machine in 0..suite.machines.size { clash_on(suite, earlier, later, machine) }
}

pub spec fn is_in_conflict(suite: Suite, at: Int) -> Bool {
  any other in 0..suite.entries.size {
    are_in_conflict(suite, at, other) or are_in_conflict(suite, other, at)
  }
}

pub spec fn is_tied_on_none_before(suite: Suite, earlier: Int, later: Int, first: Str) -> Bool {
  every test in suite.tests {
    every machine in 0..suite.machines.size {
      if tie_on(suite, earlier, later, test, machine) { first <= test }
    }
  }
}

// Whether it names the right test, if any, and lists exactly the machines on which they conflict,
// each once and in the file's order.
pub spec fn Conflict.is_real(self, suite: Suite) -> Bool {
  @machines.size > 0 and is_rising(@machines) and match @test {
    none => every machine: Int {
      @machines.has(machine) == clash_on(suite, @earlier, @later, machine)
    }
    some(test) => suite.tests.has(test)
      and is_tied_on_none_before(suite, @earlier, @later, test)
      and every machine: Int {
        @machines.has(machine) == tie_on(suite, @earlier, @later, test, machine)
      }
  }
}

// Whether they're in the order of their lines, so that no pair is listed twice.
pub spec fn are_in_order(conflicts: [Conflict]) -> Bool {
  every at, second in conflicts {
    every first in conflicts[..at] {
      first.later < second.later or (first.later == second.later and first.earlier < second.earlier)
    }
  }
}

pub spec fn lists_pair(conflicts: [Conflict], earlier: Int, later: Int) -> Bool {
  any conflict in conflicts { conflict.earlier == earlier and conflict.later == later }
}

pub spec fn lists_conflicts_of(conflicts: [Conflict], suite: Suite, later: Int) -> Bool {
  every earlier in 0..later {
    if are_in_conflict(suite, earlier, later) { lists_pair(conflicts, earlier, later) }
  }
}

pub spec fn has_no_pair_twice(conflicts: [Conflict]) -> Bool {
  every at, second in conflicts {
    every first in conflicts[..at] {
      first.later != second.later or first.earlier != second.earlier
    }
  }
}

// Puts the two kinds together, in the order of their lines.
pub fn merged(clashes: [Conflict], tied: [Conflict]) -> List<Conflict> {
  proved require has_no_pair_twice(clashes + tied)
  claim are_in_order(result)
  claim every conflict: Conflict {
    result.has(conflict) == (clashes.has(conflict) or tied.has(conflict))
  }

  (clashes + tied).sorted_by(conflict => (conflict.later, conflict.earlier))
}

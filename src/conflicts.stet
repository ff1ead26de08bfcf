// Finds equally specific entries that contradict each other on a real machine.
import ./path_index { PathIndex }
import ./suite { Suite }
import ./positions { is_rising, positions_in }

// Two entries, and every machine that matches both, all by their positions in the suite.
pub data Conflict { earlier: Int, later: Int, machines: List<Int> }

// Two paths that cover one test are equally specific only if they're the same path.
pub spec fn clash_on(suite: Suite, earlier: Int, later: Int, machine: Int) -> Bool {
  0 <= earlier < later < suite.entries.size
    and 0 <= machine < suite.machines.size
    and suite.entries[earlier].path == suite.entries[later].path
    and suite.entries[earlier].expectation != suite.entries[later].expectation
    and suite.entries[earlier].machines.has(machine)
    and suite.entries[later].machines.has(machine)
}

pub spec fn is_in_conflict(suite: Suite, at: Int) -> Bool {
  any other in 0..suite.entries.size {
    any machine in 0..suite.machines.size {
      clash_on(suite, at, other, machine) or clash_on(suite, other, at, machine)
    }
  }
}

// Whether it lists exactly the machines that match both entries, each once and in the file's order.
pub spec fn Conflict.is_real(self, suite: Suite) -> Bool {
  @machines.size > 0 and is_rising(@machines) and every machine: Int {
    @machines.has(machine) == clash_on(suite, @earlier, @later, machine)
  }
}

// Whether they're in the order of their lines, so that no pair is listed twice.
pub spec fn are_in_order(conflicts: [Conflict]) -> Bool {
  every at, second in conflicts {
    every first in conflicts[..at] {
      first.later < second.later or (first.later == second.later and first.earlier < second.earlier)
    }
  }
}

// Returns the conflicts that the entries at `positions` have with earlier ones.
pub fn find(suite: Suite, positions: [Int]) -> List<Conflict> {
  proved require is_rising(positions)
  claim are_in_order(result)
  claim every conflict in result { conflict.is_real(suite) and positions.has(conflict.later) }
  claim every later in positions { lists_clashes_of(result, suite, later) }

  index = PathIndex(suite.entries)
  var found = List<Conflict>()
  for later in positions { found.append(conflicts_of(suite, index, later)) }

  found
}

pub spec fn lists_clashes_of(conflicts: [Conflict], suite: Suite, later: Int) -> Bool {
  every earlier in 0..later { lists_clash(conflicts, suite, earlier, later) }
}

spec fn lists_clash(conflicts: [Conflict], suite: Suite, earlier: Int, later: Int) -> Bool {
  every machine in 0..suite.machines.size {
    if clash_on(suite, earlier, later, machine) {
      any conflict in conflicts { conflict.earlier == earlier and conflict.later == later }
    }
  }
}

fn conflicts_of(suite: Suite, index: PathIndex, later: Int) -> List<Conflict> {
  require 0 <= later < suite.entries.size
  proved require index.is_of(suite.entries)
  claim every conflict in result { conflict.is_real(suite) and conflict.later == later }
  claim lists_clashes_of(result, suite, later)
  claim are_in_order(result)

  entry = suite.entries[later]
  var found = List<Conflict>()
  rivals = index.with_path(entry.path.text)
  for done, earlier in rivals {
    invariant every rival in rivals[..done] { lists_clash(found, suite, rival, later) }
    invariant are_in_order(found)
    invariant every conflict in found {
      conflict.later == later and rivals[..done].has(conflict.earlier)
    }

    other = suite.entries[earlier]
    if earlier >= later or other.expectation == entry.expectation { continue }
    machines = positions_in(suite.machines)
      .filter(machine => other.machines.has(machine) and entry.machines.has(machine))
    if machines.size > 0 { found.push(Conflict { earlier, later, machines }) }
  }

  found
}

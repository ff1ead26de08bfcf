// Finds the conflicts between entries with the same path, which arise wherever both match.
import ./conflicts { Conflict, are_in_order, clash_on, lists_pair }
import ./path_index { ByPath, lists_by_path }
import ./positions { in_both, is_rising }
import ./suite { Suite }

// Returns the conflicts that the entries at `positions` have with earlier ones of the same path.
pub fn find(suite: Suite, positions: [Int]) -> List<Conflict> {
  proved require is_rising(positions)
  claim are_in_order(result)
  claim every conflict in result {
    conflict.is_real(suite) and conflict.test is none and positions.has(conflict.later)
  }

  claim every later in positions { lists_clashes_of(result, suite, later) }

  by_path = path_index.group_by_path(suite.entries)
  var found = List<Conflict>()
  for later in positions { found.append(clashes_of(suite, by_path, later)) }

  found
}

pub spec fn lists_clashes_of(conflicts: [Conflict], suite: Suite, later: Int) -> Bool {
  every earlier in 0..later { lists_clash(conflicts, suite, earlier, later) }
}

spec fn lists_clash(conflicts: [Conflict], suite: Suite, earlier: Int, later: Int) -> Bool {
  every machine in 0..suite.machines.size {
    if clash_on(suite, earlier, later, machine) { lists_pair(conflicts, earlier, later) }
  }
}

fn clashes_of(suite: Suite, by_path: ByPath, later: Int) -> List<Conflict> {
  require 0 <= later < suite.entries.size
  proved require lists_by_path(by_path, suite.entries)
  claim every conflict in result {
    conflict.is_real(suite) and conflict.test is none and conflict.later == later
  }

  claim lists_clashes_of(result, suite, later)
  claim are_in_order(result)

  entry = suite.entries[later]
  var found = List<Conflict>()
  rivals = by_path[entry.path.text]
  for done, earlier in rivals {
    invariant every rival in rivals[..done] { lists_clash(found, suite, rival, later) }
    invariant are_in_order(found)
    invariant every conflict in found {
      conflict.later == later and rivals[..done].has(conflict.earlier)
    }

    other = suite.entries[earlier]
    if earlier >= later
        or other.expectation == entry.expectation
        or not other.machines.has_any(entry.machines) {
      continue
    }

    machines = in_both(other.machines, entry.machines)
    found.push(Conflict { earlier, later, test: none, machines })
  }

  found
}

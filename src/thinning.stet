// Removes members from overlapping groups, while leaving someone in each group.

pub spec fn has_survivor(group: [Int], removed: Set<Int>) -> Bool {
  group.is_empty() or any member in group { not removed.has(member) }
}

pub spec fn is_sole_survivor(group: [Int], removed: Set<Int>, survivor: Int) -> Bool {
  group.has(survivor) and every member in group { member == survivor or removed.has(member) }
}

// Tries each candidate in turn, and returns those that could go.
pub fn thin(groups: [List<Int>], candidates: [Int]) -> Set<Int> {
  claim every member in result { candidates.has(member) }
  claim every group in groups { has_survivor(group, result) }
  claim every candidate in candidates {
    result.has(candidate) or any group in groups { is_sole_survivor(group, result, candidate) }
  }

  memberships = memberships_in(groups)
  var removed = Set<Int>()
  for done, candidate in candidates {
    invariant every tried in candidates[..done] {
      removed.has(tried) or any group in groups { is_sole_survivor(group, removed, tried) }
    }

    is_needed = memberships.get(candidate) is some(own) and own.any(at => {
      groups[at].all(member => member == candidate or removed.has(member))
    })

    if not is_needed { removed.add(candidate) }
  }

  removed
}

spec fn is_listed(memberships: Map<Int, List<Int>>, member: Int, at: Int) -> Bool {
  memberships.get(member) is some(own) and own.has(at)
}

spec fn lists_only_members(memberships: Map<Int, List<Int>>, groups: [List<Int>]) -> Bool {
  every member, own in memberships {
    every at in own { 0 <= at < groups.size and groups[at].has(member) }
  }
}

// Returns the positions of each member's groups.
fn memberships_in(groups: [List<Int>]) -> Map<Int, List<Int>> {
  claim every at, group in groups {
    every member in group { is_listed(result, member, at) }
  }

  claim lists_only_members(result, groups)

  var memberships = Map<Int, List<Int>>()
  for at, group in groups {
    invariant every done in 0..at {
      every member in groups[done] { is_listed(memberships, member, done) }
    }

    invariant lists_only_members(memberships, groups)

    for next, added in group {
      invariant lists_only_members(memberships, groups)
      invariant every done in 0..at {
        every member in groups[done] { is_listed(memberships, member, done) }
      }

      invariant every member in group[..next] { is_listed(memberships, member, at) }

      memberships.get_or_insert(added, []).push(at)
    }
  }

  memberships
}

test "earlier candidates go first, and the last of a group stays" {
  expect thin([[1, 2], [2, 3]], [1, 2, 3, 4]) == Set.of([1, 3, 4])
  expect thin([[1, 2], [2, 3]], [2, 1, 3]) == Set.of([2])
}

type Few = Int where 0 <= it < 5

test "a candidate stays only as the last of some group" (drawn: List<List<Few>>) {
  groups = drawn.map(group => group.map(member => Int(member)))
  removed = thin(groups, [0, 1, 2, 3, 4])
  for kept in 0..5 {
    expect removed.has(kept)
      or groups.any(group => Set.of(group).difference(removed) == Set.of([kept]))
  }
}

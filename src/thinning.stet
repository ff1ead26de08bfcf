// Removes entries, while leaving one in each group of anchors or of sole skips.
//
// There can be millions of groups, so they aren't kept. A cohort's are worked out when they're
// needed.
import bitset { BitSet }
import ./anchors { groups_to_keep, is_in, is_in_group }
import ./suite { Cohort, Suite }

// The order in which the candidates are tried.
type Turns = Map<Int, Int>

// Whether each of the test's groups that had anyone in it still has.
pub spec fn keeps_groups(suite: Suite, test: Str, removed: Set<Int>) -> Bool {
  every group: Int {
    every at: Int {
      if is_in_group(suite, test, group, at) {
        any other: Int {
          is_in_group(suite, test, group, other) and not removed.has(other)
        }
      }
    }
  }
}

pub spec fn is_sole_survivor(
  suite: Suite,
  test: Str,
  group: Int,
  removed: Set<Int>,
  id: Int,
) -> Bool {
  is_in_group(suite, test, group, id) and every other: Int {
    if is_in_group(suite, test, group, other) { other == id or removed.has(other) }
  }
}

spec fn has_to_stay(suite: Suite, test: Str, removed: Set<Int>, id: Int) -> Bool {
  any group: Int { is_sole_survivor(suite, test, group, removed, id) }
}

// Whether each of the test's groups that it's in has another member whose turn comes no sooner.
spec fn is_outlasted(suite: Suite, test: Str, turns: Turns, id: Int) -> Bool {
  every group: Int {
    if is_in_group(suite, test, group, id) {
      any other: Int {
        is_in_group(suite, test, group, other)
          and other != id
          and turn_of(turns, other) >= turn_of(turns, id)
      }
    }
  }
}

// Tries each candidate in turn, and returns those that could go.
pub fn thin(suite: Suite, candidates: [Int]) -> Set<Int> {
  proved require every later, id in candidates { not candidates[..later].has(id) }
  claim every id in result { candidates.has(id) }
  claim every test in suite.tests { keeps_groups(suite, test, result) }
  claim every id in candidates {
    result.has(id) or any test in suite.tests { has_to_stay(suite, test, result, id) }
  }

  var turns = Turns()
  for turn, candidate in candidates {
    invariant every done in 0..turn { turns.get(candidates[done]) == done }

    turns[candidate] = turn
  }

  at_stake = cohorts_at_stake(suite, turns)
  var removed = Set<Int>()
  for turn, candidate in candidates {
    invariant every id in removed { candidates.has(id) and turn_of(turns, id) < turn }
    invariant every test in suite.tests { keeps_groups(suite, test, removed) }
    invariant every id in candidates[..turn] {
      removed.has(id) or any test in suite.tests { has_to_stay(suite, test, removed, id) }
    }

    is_needed = at_stake.get(candidate) is some(own)
      and own.any(at => is_last_left(suite, suite.cohorts[at], removed, candidate))
    if is_needed {
      prove any test in suite.tests { has_to_stay(suite, test, removed, candidate) }
      continue
    }

    prove every at, cohort in suite.cohorts {
      every test in cohort.tests { not has_to_stay(suite, test, removed, candidate) }
    } by {
      cases is_listed(at_stake, candidate, at)
    }

    spec before = removed
    removed.add(candidate)
    prove every test in suite.tests { keeps_groups(suite, test, removed) } by {
      another_survives(suite, test, before, removed, candidate)
    }
  }

  removed
}

proof fn another_survives(suite: Suite, test: Str, before: Set<Int>, after: Set<Int>, id: Int) {
  require keeps_groups(suite, test, before), not has_to_stay(suite, test, before, id)
  require every gone in after { gone == id or before.has(gone) }
  claim keeps_groups(suite, test, after)
}

// An entry that isn't a candidate never has a turn.
fn turn_of(turns: Turns, id: Int) -> Int { turns.get(id) else Int.max_value() }

spec fn is_listed(lists: Map<Int, List<Int>>, id: Int, at: Int) -> Bool {
  lists.get(id) is some(own) and own.has(at)
}

// A group can only be emptied by the last of its members to be tried. For each entry, this returns
// the positions of the cohorts in which it's the last of some group.
fn cohorts_at_stake(suite: Suite, turns: Turns) -> Map<Int, List<Int>> {
  claim every _, own in result {
    every at in own { 0 <= at < suite.cohorts.size }
  }

  claim every at, cohort in suite.cohorts {
    every test in cohort.tests {
      every id: Int {
        is_listed(result, id, at) or is_outlasted(suite, test, turns, id)
      }
    }
  }

  var at_stake = Map<Int, List<Int>>()
  for at, cohort in suite.cohorts {
    invariant every done in 0..at {
      every test in suite.cohorts[done].tests {
        every id: Int {
          is_listed(at_stake, id, done) or is_outlasted(suite, test, turns, id)
        }
      }
    }

    spec before = at_stake
    last = last_members(suite, cohort, turns)
    for next, added in last {
      invariant every _, own in at_stake {
        every done in own { 0 <= done < suite.cohorts.size }
      }

      invariant every id: Int {
        every done in 0..at {
          if is_listed(before, id, done) { is_listed(at_stake, id, done) }
        }
      }

      invariant every id in last[..next] { is_listed(at_stake, id, at) }

      at_stake.get_or_insert(added, []).push(at)
    }
  }

  at_stake
}

// Returns the member of each of the cohort's groups whose turn comes last.
fn last_members(suite: Suite, cohort: Cohort, turns: Turns) -> List<Int> {
  proved require suite.cohorts.has(cohort)
  claim every test in cohort.tests {
    every id: Int { result.has(id) or is_outlasted(suite, test, turns, id) }
  }

  var members = groups_to_keep(suite, cohort)
  spec unsorted = members
  members.sort_by_int(member => turn_of(turns, member.id))
  var last = List<Int>(), covered = BitSet()
  for at, member in reverse members {
    invariant every group: Int {
      if covered.has(group) {
        any other in members[at..] { other.groups.has(group) and last.has(other.id) }
      }
    }

    invariant every done in members[at..] {
      last.has(done.id) or every group: Int {
        if done.groups.has(group) {
          any other in members {
            other.groups.has(group)
              and last.has(other.id)
              and turn_of(turns, other.id) >= turn_of(turns, done.id)
          }
        }
      }
    }

    if covered.has_all(member.groups) { continue }
    covered.add_all(member.groups)
    last.push(member.id)
  }

  prove every member in members {
    every group: Int {
      if member.groups.has(group) { is_in(unsorted, group, member.id) }
    }
  }

  last
}

fn is_last_left(suite: Suite, cohort: Cohort, removed: Set<Int>, id: Int) -> Bool {
  proved require suite.cohorts.has(cohort)
  claim every test in cohort.tests { result == has_to_stay(suite, test, removed, id) }

  members = groups_to_keep(suite, cohort)
  var own = BitSet(), others = BitSet()
  for at, member in members {
    invariant every group: Int { own.has(group) == is_in(members[..at], group, id) }
    invariant every group: Int {
      others.has(group) == any done in members[..at] {
        done.groups.has(group) and done.id != id and not removed.has(done.id)
      }
    }

    if member.id == id {
      own.add_all(member.groups)
    } else if not removed.has(member.id) {
      others.add_all(member.groups)
    }
  }

  prove every test in cohort.tests {
    every group: Int {
      is_sole_survivor(suite, test, group, removed, id)
        == (own.has(group) and not others.has(group))
    }
  }

  not others.has_all(own)
}

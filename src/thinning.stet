// Removes entries, while leaving one in each of the groups that groups.stet describes.
//
// There can be millions of groups, so they aren't kept. A cohort's are worked out when they're
// needed. Here `at` is always an entry's position in the suite, and `cohort_at` is a cohort's.
import ./groups { Group, GroupSet, is_in_group, lists_member, members_of }
import ./suite { Cohort, Suite }

// For each candidate's position, its turn in the order in which they're tried.
type Turns = Map<Int, Int>

// For an entry's position, those of the cohorts in which it's the last of some group to be tried.
type AtStake = Map<Int, List<Int>>

// Whether each of the test's groups that had anyone in it still has.
pub spec fn keeps_groups(suite: Suite, test: Str, removed: Set<Int>) -> Bool {
  every group: Group {
    every at: Int {
      if is_in_group(suite, test, group, at) {
        any other: Int {
          is_in_group(suite, test, group, other) and not removed.has(other)
        }
      }
    }
  }
}

// Whether the entry is in the group, and all the others in it have been removed.
pub spec fn is_sole_survivor(
  suite: Suite,
  test: Str,
  group: Group,
  removed: Set<Int>,
  at: Int,
) -> Bool {
  is_in_group(suite, test, group, at) and every other: Int {
    if is_in_group(suite, test, group, other) { other == at or removed.has(other) }
  }
}

spec fn has_to_stay(suite: Suite, test: Str, removed: Set<Int>, at: Int) -> Bool {
  any group: Group { is_sole_survivor(suite, test, group, removed, at) }
}

// Whether each of the test's groups that it's in has another member whose turn comes no sooner.
spec fn is_outlasted(suite: Suite, test: Str, turns: Turns, at: Int) -> Bool {
  every group: Group {
    if is_in_group(suite, test, group, at) {
      any other: Int {
        is_in_group(suite, test, group, other)
          and other != at
          and turn_of(turns, other) >= turn_of(turns, at)
      }
    }
  }
}

// Tries each candidate in turn, and returns those that could go.
pub fn thin(suite: Suite, candidates: [Int]) -> Set<Int> {
  proved require every turn, at in candidates { not candidates[..turn].has(at) }
  claim every at in result { candidates.has(at) }
  claim every test in suite.tests { keeps_groups(suite, test, result) }
  claim every at in candidates {
    result.has(at) or any test in suite.tests { has_to_stay(suite, test, result, at) }
  }

  var turns = Turns()
  for turn, candidate in candidates {
    invariant every done in 0..turn { turns.get(candidates[done]) == done }

    turns[candidate] = turn
  }

  at_stake = cohorts_at_stake(suite, turns)
  var removed = Set<Int>()
  for turn, candidate in candidates {
    invariant every at in removed { candidates.has(at) and turn_of(turns, at) < turn }
    invariant every test in suite.tests { keeps_groups(suite, test, removed) }
    invariant every at in candidates[..turn] {
      removed.has(at) or any test in suite.tests { has_to_stay(suite, test, removed, at) }
    }

    stays = at_stake.get(candidate) is some(own)
      and own.any(
        cohort_at => would_empty_a_group(suite, suite.cohorts[cohort_at], removed, candidate)
      )
    if stays {
      prove any test in suite.tests { has_to_stay(suite, test, removed, candidate) }
      continue
    }

    prove every cohort_at, cohort in suite.cohorts {
      every test in cohort.tests { not has_to_stay(suite, test, removed, candidate) }
    } by {
      cases is_at_stake(at_stake, candidate, cohort_at)
    }

    spec before = removed
    removed.add(candidate)
    prove every test in suite.tests { keeps_groups(suite, test, removed) } by {
      another_survives(suite, test, before, removed, candidate)
    }
  }

  removed
}

proof fn another_survives(suite: Suite, test: Str, before: Set<Int>, after: Set<Int>, at: Int) {
  require keeps_groups(suite, test, before), not has_to_stay(suite, test, before, at)
  require every gone in after { gone == at or before.has(gone) }
  claim keeps_groups(suite, test, after)
}

// An entry that isn't a candidate never has a turn.
fn turn_of(turns: Turns, at: Int) -> Int { turns.get(at) else Int.max_value() }

spec fn is_at_stake(at_stake: AtStake, at: Int, cohort_at: Int) -> Bool {
  at_stake.get(at) is some(own) and own.has(cohort_at)
}

// A group can only be emptied by the last of its members to be tried. So these are the only cohorts
// that have to be looked at again when an entry's turn comes.
fn cohorts_at_stake(suite: Suite, turns: Turns) -> AtStake {
  claim every _, own in result {
    every cohort_at in own { 0 <= cohort_at < suite.cohorts.size }
  }

  claim every cohort_at, cohort in suite.cohorts {
    every test in cohort.tests {
      every at: Int {
        is_at_stake(result, at, cohort_at) or is_outlasted(suite, test, turns, at)
      }
    }
  }

  var at_stake = AtStake()
  for cohort_at, cohort in suite.cohorts {
    invariant every done in 0..cohort_at {
      every test in suite.cohorts[done].tests {
        every at: Int {
          is_at_stake(at_stake, at, done) or is_outlasted(suite, test, turns, at)
        }
      }
    }

    spec before = at_stake
    last = last_to_be_tried(suite, cohort, turns)
    for next, added in last {
      invariant every at: Int {
        every done in 0..cohort_at {
          if is_at_stake(before, at, done) { is_at_stake(at_stake, at, done) }
        }
      }

      invariant every at in last[..next] { is_at_stake(at_stake, at, cohort_at) }

      at_stake.get_or_insert(added, []).push(cohort_at)
    }
  }

  at_stake
}

// Returns the position of the entry in each of the cohort's groups whose turn comes last.
fn last_to_be_tried(suite: Suite, cohort: Cohort, turns: Turns) -> List<Int> {
  proved require suite.cohorts.has(cohort)
  claim every test in cohort.tests {
    every at: Int { result.has(at) or is_outlasted(suite, test, turns, at) }
  }

  var members = members_of(suite, cohort)
  spec unsorted = members
  members.sort_by_int(member => turn_of(turns, member.at))
  var last = List<Int>(), covered = GroupSet()
  for left, member in reverse members {
    invariant every group: Group {
      if covered.has(group) {
        any other in members[left..] { other.groups.has(group) and last.has(other.at) }
      }
    }

    invariant every done in members[left..] {
      last.has(done.at) or every group: Group {
        if done.groups.has(group) {
          any other in members {
            other.groups.has(group)
              and last.has(other.at)
              and turn_of(turns, other.at) >= turn_of(turns, done.at)
          }
        }
      }
    }

    if covered.has_all(member.groups) { continue }
    covered.add_all(member.groups)
    last.push(member.at)
  }

  prove every member in members {
    every group: Group {
      if member.groups.has(group) { lists_member(unsorted, group, member.at) }
    }
  }

  last
}

// Whether removing the entry too would leave one of the cohort's groups with nobody in it.
fn would_empty_a_group(suite: Suite, cohort: Cohort, removed: Set<Int>, at: Int) -> Bool {
  proved require suite.cohorts.has(cohort)
  claim every test in cohort.tests { result == has_to_stay(suite, test, removed, at) }

  members = members_of(suite, cohort)
  var own = GroupSet(), others = GroupSet()
  for next, member in members {
    invariant every group: Group { own.has(group) == lists_member(members[..next], group, at) }
    invariant every group: Group {
      others.has(group) == any done in members[..next] {
        done.groups.has(group) and done.at != at and not removed.has(done.at)
      }
    }

    if member.at == at {
      own.add_all(member.groups)
    } else if not removed.has(member.at) {
      others.add_all(member.groups)
    }
  }

  prove every test in cohort.tests {
    every group: Group {
      is_sole_survivor(suite, test, group, removed, at)
        == (own.has(group) and not others.has(group))
    }
  }

  not others.has_all(own)
}

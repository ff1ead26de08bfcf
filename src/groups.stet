// The groups of entries in each of which one has to stay.
//
// A test has a group for each machine, which has its anchors there. While any one of them stays,
// its expectation on that machine holds. In the same way, a test that's skipped deliberately has to
// keep one of its sole skips, which are those that would disable it alone.
import bitset { BitSet }
import ./anchors { is_anchor, only_passes }
import ./never_run { is_sole_skip }
import ./suite { Cohort, Suite }

// Which of a test's groups is meant. A machine is given by its position in the suite. Only claims
// name a single group, since the code works on a GroupSet.
pub type Group = anchors_on(machine: Int) | sole_skips

// No anchor has to stay where every entry only repeats the default.
pub spec fn is_in_group(suite: Suite, test: Str, group: Group, at: Int) -> Bool {
  opaque
  match group {
    :anchors_on(machine) =>
      is_anchor(suite, at, test, machine) and not only_passes(suite, test, machine)
    :sole_skips => is_sole_skip(suite, at, test)
  }
}

// A set of a test's groups, kept so that all the machines can be handled at once.
pub type GroupSet { anchors_on: BitSet = BitSet(), sole_skips: Bool = false }

pub spec fn GroupSet.has(self, group: Group) -> Bool {
  match group {
    :anchors_on(machine) => @anchors_on.has(machine)
    :sole_skips => @sole_skips
  }
}

pub fn GroupSet.new() -> GroupSet {
  claim every group: Group { not result.has(group) }

  GroupSet {}
}

pub fn GroupSet.add_all(edit self, other: GroupSet) {
  claim every group: Group { @has(group) == ((old self).has(group) or other.has(group)) }

  @anchors_on.add_all(other.anchors_on)
  @sole_skips = @sole_skips or other.sole_skips
}

pub fn GroupSet.has_all(self, other: GroupSet) -> Bool {
  claim result == every group: Group { @has(group) or not other.has(group) }

  prove every machine: Int {
    @has(:anchors_on(machine)) == @anchors_on.has(machine)
      and other.has(:anchors_on(machine)) == other.anchors_on.has(machine)
  }

  prove @has(:sole_skips) == @sole_skips and other.has(:sole_skips) == other.sole_skips
  @anchors_on.has_all(other.anchors_on) and (@sole_skips or not other.sole_skips)
}

// An entry's position, and some groups that it's in.
pub data Member { at: Int, groups: GroupSet }

pub spec fn lists_member(members: [Member], group: Group, at: Int) -> Bool {
  any member in members { member.at == at and member.groups.has(group) }
}

// Returns the members of the groups of a cohort's tests. A sole skip may come twice, since it's
// also an anchor.
pub fn members_of(suite: Suite, cohort: Cohort) -> List<Member> {
  proved require suite.cohorts.has(cohort)
  claim every test in cohort.tests {
    every group: Group {
      every at: Int {
        lists_member(result, group, at) == is_in_group(suite, test, group, at)
      }
    }
  }

  found = anchors.find(suite, cohort)
  skips = never_run.sole_skips(suite, cohort)
  spec all_anchors = found
  var members = List<Member>()
  members.reserve(found.size + skips.size)
  for done, anchor in take found {
    invariant every group: Group {
      every at: Int {
        lists_member(members, group, at)
          == (group is :anchors_on(machine) and any earlier in all_anchors[..done] {
            earlier.at == at and earlier.machines.has(machine)
          })
      }
    }

    members.push(Member { at: anchor.at, groups: GroupSet { anchors_on: take anchor.machines } })
  }

  prove every test in cohort.tests {
    every at, entry in suite.entries {
      if entry.path.covers(test) {
        cohort.entries.has(at)
          and any anchor in all_anchors { anchor.at == at and anchor.is_real(suite, test) }
      }
    }
  }

  prove every test in cohort.tests {
    every group: Group {
      every at: Int {
        lists_member(members, group, at)
          == (group != :sole_skips and is_in_group(suite, test, group, at))
      }
    }
  }

  spec as_anchors = members
  for done, skip in skips {
    invariant every group: Group {
      every at: Int {
        lists_member(members, group, at)
          == (lists_member(as_anchors, group, at)
            or (group == :sole_skips and skips[..done].has(at)))
      }
    }

    members.push(Member { at: skip, groups: GroupSet { sole_skips: true } })
  }

  members
}

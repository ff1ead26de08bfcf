// Finds the groups of entries in each of which one has to stay.
//
// The *anchors* of a test on a machine are the entries that apply, and that nothing as specific
// contradicts. While any one of them stays, the expectation holds, whatever else goes. In the same
// way, a test that's skipped deliberately has to keep one of the skips that make it so.
import bitset { BitSet }
import ./entry { Entry }
import ./expectation { Expectation, passes }
import ./never_run
import ./precedence { applies, specificity }
import ./suite { Cohort, Suite }
import ./tiers { machines_of, tiers_of }

part proofs/anchors

// An entry's position, and the numbers of some groups that it's in.
pub data Member { id: Int, groups: BitSet }

pub spec fn is_anchor(suite: Suite, at: Int, test: Str, machine: Int) -> Bool {
  applies(suite, at, test, machine) and every other, entry in suite.entries {
    if applies(suite, other, test, machine)
        and entry.path.specificity >= suite.entries[at].path.specificity {
      entry.expectation == suite.entries[at].expectation
    }
  }
}

pub spec fn only_passes(suite: Suite, test: Str, machine: Int) -> Bool {
  every at, entry in suite.entries {
    if applies(suite, at, test, machine) { entry.expectation == passes }
  }
}

// Whether the entry is in one of the test's groups. Each machine has one with its anchors, and the
// next number is that of the skips that make the test's disabling deliberate.
pub spec fn is_in_group(suite: Suite, test: Str, group: Int, at: Int) -> Bool {
  opaque
  if group == suite.machines.size {
    never_run.is_sole_skip(suite, at, test)
  } else {
    is_anchor(suite, at, test, group) and not only_passes(suite, test, group)
  }
}

pub spec fn is_in(members: [Member], group: Int, id: Int) -> Bool {
  any member in members { member.id == id and member.groups.has(group) }
}

pub spec fn lists_groups(members: [Member], suite: Suite, test: Str) -> Bool {
  every group: Int {
    every at: Int {
      is_in(members, group, at) == is_in_group(suite, test, group, at)
    }
  }
}

// Returns the members of the groups of a cohort's tests.
pub fn groups_to_keep(suite: Suite, cohort: Cohort) -> List<Member> {
  proved require suite.cohorts.has(cohort)
  claim every test in cohort.tests { lists_groups(result, suite, test) }

  on_machines = anchors_of(suite, cohort)
  skips = never_run.sole_skips(suite, cohort)
  as_skips = skips.map(id => Member { id, groups: BitSet.of([suite.machines.size]) })
  prove every group: Int {
    every at: Int {
      is_in(as_skips, group, at) == (group == suite.machines.size and skips.has(at))
    }
  }

  prove every test in cohort.tests {
    every at, entry in suite.entries {
      if entry.path.covers(test) {
        cohort.entries.has(at) and any member in on_machines {
          member.id == at and has_its_anchorage(member, suite, test)
        }
      }
    }
  }

  prove every test in cohort.tests {
    every group: Int {
      every at: Int {
        is_in(on_machines, group, at)
          == (is_anchor(suite, at, test, group) and not only_passes(suite, test, group))
      }
    }
  }

  prove every group: Int {
    every at: Int {
      is_in(on_machines + as_skips, group, at)
        == (is_in(on_machines, group, at) or is_in(as_skips, group, at))
    }
  }

  on_machines + as_skips
}

// Returns each entry with the machines on which it's an anchor. A machine has none where every
// entry only repeats the default, or where the deciding ones conflict, since those are never
// candidates.
fn anchors_of(suite: Suite, cohort: Cohort) -> List<Member> {
  proved require suite.cohorts.has(cohort)
  claim every test in cohort.tests {
    every member in result { has_its_anchorage(member, suite, test) }
  }

  claim every at in cohort.entries {
    any member in result { member.id == at }
  }

  at_risk = machines_of(suite, cohort.entries.filter(at => suite.entries[at].expectation != passes))
  var found = List<Member>(), expecting = Expecting()
  ranked = tiers_of(suite, cohort)
  for done, tier in ranked {
    invariant every expected: Expectation {
      every machine: Int {
        is_expected(expecting, expected, machine) == any higher in ranked[..done] {
          any at in higher.entries { says(suite, at, expected, machine) }
        }
      }
    }

    invariant every higher in ranked[..done] {
      every at in higher.entries {
        any member in found { member.id == at }
      }
    }

    add_expectations(edit expecting, suite, tier.entries)
    prove every at: Int {
      (any higher in ranked[..done + 1] { higher.entries.has(at) })
        == (cohort.entries.has(at) and specificity(suite, at) >= tier.specificity)
    }

    prove every expected: Expectation {
      every machine: Int {
        is_expected(expecting, expected, machine) == any at in cohort.entries {
          specificity(suite, at) >= tier.specificity and says(suite, at, expected, machine)
        }
      }
    }

    members = tier.entries.map(id => Member {
      id,
      groups: uncontested(suite.entries[id], expecting, at_risk),
    })

    prove every test in cohort.tests {
      every member in members { has_its_anchorage(member, suite, test) }
    } by {
      the_uncontested_are_anchors(suite, cohort, expecting, at_risk, member, test)
    }

    found.append(members)
  }

  found
}

// The machines on which some entry expects each thing.
type Expecting = Map<Expectation, BitSet>

fn add_expectations(edit expecting: Expecting, suite: Suite, positions: [Int]) {
  claim every expected: Expectation {
    every machine: Int {
      is_expected(expecting, expected, machine)
        == (is_expected(old expecting, expected, machine)
          or any at in positions { says(suite, at, expected, machine) })
    }
  }

  for at in positions {
    entry = suite.entries[at]
    expecting.get_or_insert(entry.expectation, BitSet()).add_all(entry.machines)
  }
}

// Returns those of the machines that the entry matches, and on which nothing else is expected.
fn uncontested(entry: Entry, expecting: Expecting, take machines: BitSet) -> BitSet {
  claim every machine: Int {
    result.has(machine)
      == ((old machines).has(machine) and is_uncontested(entry, expecting, machine))
  }

  machines.retain_all(entry.machines)
  for expected, theirs in expecting {
    invariant every machine: Int {
      machines.has(machine)
        == ((old machines).has(machine)
          and entry.machines.has(machine)
          and every other, known in expecting {
            _rest.has(other) or other == entry.expectation or not known.has(machine)
          })
    }

    if expected != entry.expectation { machines.remove_all(theirs) }
  }

  machines
}

// Finds the *anchors* of a test on a machine, which are the entries that apply, and that nothing as
// specific contradicts. While any one of them stays, the expectation holds, whatever else goes.
import bitset { BitSet }
import ./entry { Entry }
import ./expectation { Expectation, passes }
import ./precedence { applies, specificity }
import ./suite { Cohort, Suite }
import ./tiers { machines_of, tiers_of }

part proofs/anchors

// An entry's position, and the machines on which it's an anchor.
pub data Anchor { at: Int, machines: BitSet }

pub spec fn is_anchor(suite: Suite, at: Int, test: Str, machine: Int) -> Bool {
  applies(suite, at, test, machine) and every other, entry in suite.entries {
    if applies(suite, other, test, machine)
        and entry.path.specificity >= suite.entries[at].path.specificity {
      entry.expectation == suite.entries[at].expectation
    }
  }
}

pub spec fn only_passes(suite: Suite, test: Str, machine: Int) -> Bool {
  every at, entry in suite.entries {
    if applies(suite, at, test, machine) { entry.expectation == passes }
  }
}

// Whether it has just the machines on which the entry is an anchor, and one has to be kept.
pub spec fn Anchor.is_real(self, suite: Suite, test: Str) -> Bool {
  every machine: Int {
    @machines.has(machine)
      == (is_anchor(suite, @at, test, machine) and not only_passes(suite, test, machine))
  }
}

// Returns each entry with the machines on which it's an anchor. A machine has none where every
// entry only repeats the default, or where the deciding ones conflict, since those are never
// candidates.
pub fn find(suite: Suite, cohort: Cohort) -> List<Anchor> {
  proved require suite.cohorts.has(cohort)
  claim every test in cohort.tests {
    every anchor in result { anchor.is_real(suite, test) }
  }

  claim every at in cohort.entries {
    any anchor in result { anchor.at == at }
  }

  at_risk = machines_of(suite, cohort.entries.filter(at => suite.entries[at].expectation != passes))
  var found = List<Anchor>(), expecting = Expecting()
  ranked = tiers_of(suite, cohort)
  for done, tier in ranked {
    invariant every expected: Expectation {
      every machine: Int {
        is_expected(expecting, expected, machine) == any higher in ranked[..done] {
          any at in higher.entries { says(suite, at, expected, machine) }
        }
      }
    }

    invariant every higher in ranked[..done] {
      every at in higher.entries {
        any anchor in found { anchor.at == at }
      }
    }

    add_expectations(edit expecting, suite, tier.entries)
    prove every at: Int {
      (any higher in ranked[..done + 1] { higher.entries.has(at) })
        == (cohort.entries.has(at) and specificity(suite, at) >= tier.specificity)
    }

    prove every expected: Expectation {
      every machine: Int {
        is_expected(expecting, expected, machine) == any at in cohort.entries {
          specificity(suite, at) >= tier.specificity and says(suite, at, expected, machine)
        }
      }
    }

    added = tier.entries.map(at => Anchor {
      at,
      machines: uncontested(suite.entries[at], expecting, at_risk),
    })

    prove every test in cohort.tests {
      every anchor in added { anchor.is_real(suite, test) }
    } by {
      the_uncontested_are_anchors(suite, cohort, expecting, at_risk, anchor, test)
    }

    found.append(added)
  }

  found
}

// The machines on which some entry expects each thing.
type Expecting = Map<Expectation, BitSet>

fn add_expectations(edit expecting: Expecting, suite: Suite, positions: [Int]) {
  claim every expected: Expectation {
    every machine: Int {
      is_expected(expecting, expected, machine)
        == (is_expected(old expecting, expected, machine)
          or any at in positions { says(suite, at, expected, machine) })
    }
  }

  for at in positions {
    entry = suite.entries[at]
    expecting.get_or_insert(entry.expectation, BitSet()).add_all(entry.machines)
  }
}

// Returns those of the machines that the entry matches, and on which nothing else is expected.
fn uncontested(entry: Entry, expecting: Expecting, take machines: BitSet) -> BitSet {
  claim every machine: Int {
    result.has(machine)
      == ((old machines).has(machine) and is_uncontested(entry, expecting, machine))
  }

  machines.retain_all(entry.machines)
  for expected, theirs in expecting {
    invariant every machine: Int {
      machines.has(machine)
        == ((old machines).has(machine)
          and entry.machines.has(machine)
          and every other, known in expecting {
            _rest.has(other) or other == entry.expectation or not known.has(machine)
          })
    }

    if expected != entry.expectation { machines.remove_all(theirs) }
  }

  machines
}

// Ranks a cohort's entries, to tell which of them decide its tests on all the machines at once.
import bitset { BitSet }
import ./precedence { decides, specificity }
import ./suite { Cohort, Suite }

// Equally specific entries, and the machines on which a more specific one applies.
pub data Tier { specificity: Int, entries: List<Int>, overridden: BitSet }

pub spec fn Tier.is_of(self, suite: Suite, cohort: Cohort) -> Bool {
  (every at: Int {
    @entries.has(at) == (cohort.entries.has(at) and specificity(suite, at) == @specificity)
  })
    and every machine: Int {
      @overridden.has(machine) == any at in cohort.entries {
        specificity(suite, at) > @specificity and suite.entries[at].machines.has(machine)
      }
    }
}

// Returns them with the most specific first.
pub fn tiers_of(suite: Suite, cohort: Cohort) -> List<Tier> {
  proved require suite.cohorts.has(cohort)
  claim every tier in result { tier.is_of(suite, cohort) }
  claim every at in cohort.entries {
    any tier in result { tier.entries.has(at) }
  }

  claim every later, tier in result {
    every earlier in result[..later] { earlier.specificity > tier.specificity }
  }

  groups = cohort.entries.group_by(at => specificity(suite, at))
  levels = groups.keys().sorted_by(level => -level)
  prove every later, level in levels {
    every earlier in levels[..later] { earlier > level }
  }

  prove every at in cohort.entries { levels.has(specificity(suite, at)) }

  var tiers = List<Tier>(), overridden = BitSet()
  for done, level in levels {
    invariant tiers.size == done
      and every at, tier in tiers { tier.specificity == levels[at] and tier.is_of(suite, cohort) }

    invariant every machine: Int {
      overridden.has(machine) == any at in cohort.entries {
        levels[..done].has(specificity(suite, at)) and suite.entries[at].machines.has(machine)
      }
    }

    entries = groups[level]
    prove every at: Int {
      entries.has(at) == (cohort.entries.has(at) and specificity(suite, at) == level)
    }

    prove every at in cohort.entries {
      levels[..done].has(specificity(suite, at)) == (specificity(suite, at) > level)
    }

    tiers.push(Tier { specificity: level, entries, overridden })
    overridden.add_all(machines_of(suite, entries))
  }

  tiers
}

// Returns the machines that any of these entries matches.
pub fn machines_of(suite: Suite, positions: [Int]) -> BitSet {
  claim every machine: Int {
    result.has(machine) == any at in positions { suite.entries[at].machines.has(machine) }
  }

  var machines = BitSet()
  for at in positions { machines.add_all(suite.entries[at].machines) }

  machines
}

pub proof fn a_tier_decides_unless_overridden(suite: Suite, cohort: Cohort, tier: Tier) {
  require suite.cohorts.has(cohort), tier.is_of(suite, cohort)
  claim every test in cohort.tests {
    every at in tier.entries {
      every machine: Int {
        decides(suite, [], at, test, machine)
          == (suite.entries[at].machines.has(machine) and not tier.overridden.has(machine))
      }
    }
  }
}

// What the search for ties knows as it goes. It's *done with* a pair, a tier or a test once `ties`
// has every tie that's to be found there.
part of ties

spec fn are_real(ties: Ties, suite: Suite) -> Bool {
  every pair, tie in ties {
    pair == (tie.earlier, tie.later) and tie.test is not none and tie.is_real(suite)
  }
}

spec fn disagree_on(suite: Suite, earlier: Int, later: Int, machine: Int) -> Bool {
  disagree(suite, earlier, later)
    and suite.entries[earlier].machines.has(machine)
    and suite.entries[later].machines.has(machine)
}

// The pair is two of the tier's entries, and only counts on the machines where the tier decides.
spec fn is_done_with_pair(ties: Ties, suite: Suite, tier: Tier, earlier: Int, later: Int) -> Bool {
  ties.has((earlier, later)) or every machine: Int {
    tier.overridden.has(machine) or not disagree_on(suite, earlier, later, machine)
  }
}

spec fn is_done_with_tier(ties: Ties, suite: Suite, tier: Tier) -> Bool {
  every earlier in tier.entries {
    every later in tier.entries { is_done_with_pair(ties, suite, tier, earlier, later) }
  }
}

// That's each pair of each list of entries, on the machines on which the list has been tried.
spec fn is_done_with_tried(ties: Ties, suite: Suite, tried: Tried) -> Bool {
  every positions, machines in tried {
    every earlier in positions {
      every later in positions {
        every machine: Int {
          if machines.has(machine) and disagree_on(suite, earlier, later, machine) {
            ties.has((earlier, later))
          }
        }
      }
    }
  }
}

spec fn is_done_with_test(ties: Ties, suite: Suite, test: Str) -> Bool {
  every machine in 0..suite.machines.size {
    every later in 0..suite.entries.size {
      every earlier in 0..later {
        if tie_on(suite, earlier, later, test, machine) { ties.has((earlier, later)) }
      }
    }
  }
}

spec fn is_done_with_tests_before(ties: Ties, suite: Suite, first: Str) -> Bool {
  every test in suite.tests { first <= test or is_done_with_test(ties, suite, test) }
}

proof fn a_new_tie_is_first(ties: Ties, suite: Suite, earlier: Int, later: Int, first: Str) {
  require is_done_with_tests_before(ties, suite, first), not ties.has((earlier, later))
  claim is_tied_on_none_before(suite, earlier, later, first)
}

proof fn every_tie_is_in_a_tier(
  ties: Ties,
  suite: Suite,
  cohort: Cohort,
  ranked: [Tier],
  test: Str,
) {
  require suite.cohorts.has(cohort), cohort.tests.has(test)
  require every tier in ranked {
    tier.is_of(suite, cohort) and is_done_with_tier(ties, suite, tier)
  }

  require every at in cohort.entries {
    any tier in ranked { tier.entries.has(at) }
  }

  claim is_done_with_test(ties, suite, test)

  prove every machine in 0..suite.machines.size {
    every later in 0..suite.entries.size {
      every earlier in 0..later {
        every tier in ranked {
          if tie_on(suite, earlier, later, test, machine) and tier.entries.has(later) {
            ties.has((earlier, later))
          }
        }
      }
    }
  } by {
    tiers.a_tier_decides_unless_overridden(suite, cohort, tier)
    prove tier.entries.has(earlier) and disagree_on(suite, earlier, later, machine)
  }
}

proof fn earlier_tests_are_in_earlier_cohorts(ties: Ties, suite: Suite, done: Int) {
  require 0 <= done < suite.cohorts.size
  require every earlier in suite.cohorts[..done] {
    every test in earlier.tests { is_done_with_test(ties, suite, test) }
  }

  claim is_done_with_tests_before(ties, suite, suite.cohorts[done].tests[0])
}

proof fn a_tie_in_a_tier_is_real(suite: Suite, cohort: Cohort, tier: Tier, tie: Conflict) {
  require suite.cohorts.has(cohort), tier.is_of(suite, cohort)
  require tier.entries.has(tie.earlier), tier.entries.has(tie.later), tie.test == cohort.tests[0]
  require is_tied_on_none_before(suite, tie.earlier, tie.later, cohort.tests[0])
  require tie.machines.size > 0, is_rising(tie.machines)
  require every machine: Int {
    tie.machines.has(machine)
      == (disagree_on(suite, tie.earlier, tie.later, machine) and not tier.overridden.has(machine))
  }

  claim tie.is_real(suite)

  tiers.a_tier_decides_unless_overridden(suite, cohort, tier)
}

// Finds the conflicts between different paths, which arise only where both decide a test.
import bitset { BitSet }
import ./conflicts {
  Conflict, are_tied, has_no_pair_twice, is_tied_on_none_before, lists_pair, tie_on,
}
import ./positions { positions_in }
import ./suite { Cohort, Suite }
import ./tiers { Tier, tiers_of }

// Those found so far, by their `earlier` and `later`.
type Ties = Map<(Int, Int), Conflict>

// For the entries of a tier, the machines on which their pairs have been tried.
type Tried = Map<List<Int>, BitSet>

spec fn are_real(ties: Ties, suite: Suite) -> Bool {
  every pair, tie in ties {
    pair == (tie.earlier, tie.later) and tie.test is not none and tie.is_real(suite)
  }
}

spec fn has_ties_on(ties: Ties, suite: Suite, test: Str, machine: Int) -> Bool {
  every later in 0..suite.entries.size {
    every earlier in 0..later {
      if tie_on(suite, earlier, later, test, machine) { ties.has((earlier, later)) }
    }
  }
}

// Whether `ties` has every pair of these entries that disagree, and both match one of the machines.
spec fn has_ties_among(ties: Ties, suite: Suite, positions: [Int], machines: BitSet) -> Bool {
  every earlier in positions {
    every later in positions {
      every machine: Int {
        if machines.has(machine) and disagree_on(suite, earlier, later, machine) {
          ties.has((earlier, later))
        }
      }
    }
  }
}

spec fn disagree_on(suite: Suite, earlier: Int, later: Int, machine: Int) -> Bool {
  disagree(suite, earlier, later)
    and suite.entries[earlier].machines.has(machine)
    and suite.entries[later].machines.has(machine)
}

spec fn has_pair(ties: Ties, suite: Suite, tier: Tier, earlier: Int, later: Int) -> Bool {
  ties.has((earlier, later)) or every machine: Int {
    tier.overridden.has(machine) or not disagree_on(suite, earlier, later, machine)
  }
}

spec fn has_ties_in(ties: Ties, suite: Suite, tier: Tier) -> Bool {
  every earlier in tier.entries {
    every later in tier.entries { has_pair(ties, suite, tier, earlier, later) }
  }
}

spec fn has_all_tried(ties: Ties, suite: Suite, tried: Tried) -> Bool {
  every positions, machines in tried { has_ties_among(ties, suite, positions, machines) }
}

spec fn has_ties_before(ties: Ties, suite: Suite, first: Str) -> Bool {
  every test in suite.tests {
    first <= test
      or every machine in 0..suite.machines.size { has_ties_on(ties, suite, test, machine) }
  }
}

proof fn a_new_tie_is_first(ties: Ties, suite: Suite, earlier: Int, later: Int, first: Str) {
  require has_ties_before(ties, suite, first), not ties.has((earlier, later))
  claim is_tied_on_none_before(suite, earlier, later, first)
}

// Cohorts are in the order of their first tests, so each pair is met first in the cohort of the
// test that it should name.
pub fn find(suite: Suite) -> List<Conflict> {
  claim has_no_pair_twice(result)
  claim every tie in result { tie.test is not none and tie.is_real(suite) }
  claim every later in 0..suite.entries.size {
    every earlier in 0..later {
      if are_tied(suite, earlier, later) { lists_pair(result, earlier, later) }
    }
  }

  var ties: Ties = Map()
  var tried: Tried = Map()
  for done, cohort in suite.cohorts {
    invariant are_real(ties, suite) and has_all_tried(ties, suite, tried)
    invariant every earlier in suite.cohorts[..done] {
      every test in earlier.tests {
        every machine in 0..suite.machines.size { has_ties_on(ties, suite, test, machine) }
      }
    }

    prove every test in suite.tests {
      every at, own in suite.cohorts {
        if own.tests.has(test) and at >= done { cohort.tests[0] <= test }
      }
    } by {
      prove suite.cohorts.map(each => each.tests)[at] == own.tests
      prove suite.cohorts.map(each => each.tests)[done] == cohort.tests
    }

    add_ties(edit ties, edit tried, suite, cohort)
  }

  prove every test in suite.tests {
    every machine in 0..suite.machines.size { has_ties_on(ties, suite, test, machine) }
  }

  prove every pair, tie in ties {
    ties.values().has(tie) and lists_pair(ties.values(), pair.0, pair.1)
  }

  ties.values()
}

// The same entries often decide many cohorts, so `tried` keeps their pairs from being tried again.
fn add_ties(edit ties: Ties, edit tried: Tried, suite: Suite, cohort: Cohort) {
  proved require suite.cohorts.has(cohort) and are_real(ties, suite)
  proved require has_ties_before(ties, suite, cohort.tests[0]) and has_all_tried(ties, suite, tried)
  claim are_real(ties, suite) and has_all_tried(ties, suite, tried)
  claim every pair, _ in old ties { ties.has(pair) }
  claim every test in cohort.tests {
    every machine in 0..suite.machines.size { has_ties_on(ties, suite, test, machine) }
  }

  ranked = tiers_of(suite, cohort)
  for next, tier in ranked {
    invariant are_real(ties, suite) and has_all_tried(ties, suite, tried)
    invariant every higher in ranked[..next] { has_ties_in(ties, suite, higher) }

    if not may_disagree(suite, tier.entries) { continue }

    deciding = tier.overridden.complement(suite.machines.size)
    edit done = tried.get_or_insert(tier.entries, BitSet())
    if done.has_all(deciding) { continue }
    add_pairs(edit ties, suite, cohort, tier)
    done.add_all(deciding)
  }

  prove every test in cohort.tests {
    every machine in 0..suite.machines.size { has_ties_on(ties, suite, test, machine) }
  } by {
    prove every later in 0..suite.entries.size {
      every earlier in 0..later {
        every tier in ranked {
          if tie_on(suite, earlier, later, test, machine) and tier.entries.has(later) {
            ties.has((earlier, later))
          }
        }
      }
    } by {
      tiers.a_tier_decides_unless_overridden(suite, cohort, tier)
      prove tier.entries.has(earlier) and disagree_on(suite, earlier, later, machine)
    }
  }
}

// Adds the tier's pairs that conflict over the cohort's tests, unless they did over an earlier one.
fn add_pairs(edit ties: Ties, suite: Suite, cohort: Cohort, tier: Tier) {
  proved require suite.cohorts.has(cohort) and tier.is_of(suite, cohort)
  proved require are_real(ties, suite) and has_ties_before(ties, suite, cohort.tests[0])
  claim are_real(ties, suite) and has_ties_in(ties, suite, tier)
  claim every pair, _ in old ties { ties.has(pair) }

  for done, later in tier.entries {
    invariant every pair, _ in old ties { ties.has(pair) }
    invariant every second in tier.entries[..done] {
      every first in tier.entries { has_pair(ties, suite, tier, first, second) }
    }

    spec before = ties
    var deciding = copy suite.entries[later].machines
    deciding.remove_all(tier.overridden)
    for next, earlier in tier.entries {
      invariant are_real(ties, suite)
      invariant every pair, _ in before { ties.has(pair) }
      invariant every first in tier.entries[..next] { has_pair(ties, suite, tier, first, later) }

      if not disagree(suite, earlier, later)
          or not deciding.has_any(suite.entries[earlier].machines)
          or ties.has((earlier, later)) {
        continue
      }

      proof a_new_tie_is_first(old ties, suite, earlier, later, cohort.tests[0])
      ties[(earlier, later)] = describe_tie(suite, cohort, tier, earlier, later)
    }
  }
}

fn disagree(suite: Suite, earlier: Int, later: Int) -> Bool {
  0 <= earlier < later < suite.entries.size
    and suite.entries[earlier].expectation != suite.entries[later].expectation
    and suite.entries[earlier].path != suite.entries[later].path
}

// Hundreds of lines may repeat each other, so this rules out most lists without trying their pairs.
fn may_disagree(suite: Suite, positions: [Int]) -> Bool {
  claim result or every earlier in positions {
    every later in positions { not disagree(suite, earlier, later) }
  }

  first = suite.entries[positions.first() else return false]
  positions.any(at => suite.entries[at].expectation != first.expectation)
    and positions.any(at => suite.entries[at].path != first.path)
}

fn describe_tie(suite: Suite, cohort: Cohort, tier: Tier, earlier: Int, later: Int) -> Conflict {
  proved require suite.cohorts.has(cohort) and tier.is_of(suite, cohort)
  proved require tier.entries.has(earlier) and tier.entries.has(later)
  proved require any machine: Int {
    disagree_on(suite, earlier, later, machine) and not tier.overridden.has(machine)
  }

  proved require is_tied_on_none_before(suite, earlier, later, cohort.tests[0])
  claim result.earlier == earlier and result.later == later and result.test is not none
  claim result.is_real(suite)

  machines = positions_in(suite.machines).filter(
    machine => suite.entries[earlier].machines.has(machine)
      and suite.entries[later].machines.has(machine)
      and not tier.overridden.has(machine)
  )
  proof tiers.a_tier_decides_unless_overridden(suite, cohort, tier)
  prove cohort.tests.has(cohort.tests[0])
  Conflict { earlier, later, test: cohort.tests[0], machines }
}

// Finds the conflicts between different paths, which arise only where both decide a test.
import bitset { BitSet }
import ./conflicts {
  Conflict, are_tied, has_no_pair_twice, is_tied_on_none_before, lists_pair, tie_on,
}
import ./positions { in_both, is_rising }
import ./suite { Cohort, Suite }
import ./tiers { Tier, tiers_of }

part proofs/ties

// Those found so far, by their `earlier` and `later`.
type Ties = Map<(Int, Int), Conflict>

// For the entries of a tier, the machines on which their pairs have been tried.
type Tried = Map<List<Int>, BitSet>

// Cohorts are in the order of their first tests, so each pair is met first in the cohort of the
// test that it should name.
pub fn find(suite: Suite) -> List<Conflict> {
  claim has_no_pair_twice(result)
  claim every tie in result { tie.test is not none and tie.is_real(suite) }
  claim every later in 0..suite.entries.size {
    every earlier in 0..later {
      if are_tied(suite, earlier, later) { lists_pair(result, earlier, later) }
    }
  }

  var ties: Ties = Map()
  var tried: Tried = Map()
  for done, cohort in suite.cohorts {
    invariant are_real(ties, suite) and is_done_with_tried(ties, suite, tried)
    invariant every earlier in suite.cohorts[..done] {
      every test in earlier.tests { is_done_with_test(ties, suite, test) }
    }

    proof earlier_tests_are_in_earlier_cohorts(ties, suite, done)
    add_ties(edit ties, edit tried, suite, cohort)
  }

  prove every test in suite.tests { is_done_with_test(ties, suite, test) }

  prove every pair, tie in ties {
    ties.values().has(tie) and lists_pair(ties.values(), pair.0, pair.1)
  }

  ties.values()
}

// The same entries often decide many cohorts, so `tried` keeps their pairs from being tried again.
fn add_ties(edit ties: Ties, edit tried: Tried, suite: Suite, cohort: Cohort) {
  proved require suite.cohorts.has(cohort) and are_real(ties, suite)
  proved require is_done_with_tests_before(ties, suite, cohort.tests[0])
    and is_done_with_tried(ties, suite, tried)
  claim are_real(ties, suite) and is_done_with_tried(ties, suite, tried)
  claim every pair, _ in old ties { ties.has(pair) }
  claim every test in cohort.tests { is_done_with_test(ties, suite, test) }

  ranked = tiers_of(suite, cohort)
  for next, tier in ranked {
    invariant are_real(ties, suite) and is_done_with_tried(ties, suite, tried)
    invariant every higher in ranked[..next] { is_done_with_tier(ties, suite, higher) }

    if not may_disagree(suite, tier.entries) { continue }

    deciding = tier.overridden.complement(suite.machines.size)
    edit done = tried.get_or_insert(tier.entries, BitSet())
    if done.has_all(deciding) { continue }
    add_pairs(edit ties, suite, cohort, tier)
    done.add_all(deciding)
  }

  prove every test in cohort.tests { is_done_with_test(ties, suite, test) } by {
    every_tie_is_in_a_tier(ties, suite, cohort, ranked, test)
  }
}

// Adds the tier's pairs that conflict over the cohort's tests, unless they did over an earlier one.
fn add_pairs(edit ties: Ties, suite: Suite, cohort: Cohort, tier: Tier) {
  proved require suite.cohorts.has(cohort) and tier.is_of(suite, cohort)
  proved require are_real(ties, suite) and is_done_with_tests_before(ties, suite, cohort.tests[0])
  claim are_real(ties, suite) and is_done_with_tier(ties, suite, tier)
  claim every pair, _ in old ties { ties.has(pair) }

  for done, later in tier.entries {
    invariant every pair, _ in old ties { ties.has(pair) }
    invariant every second in tier.entries[..done] {
      every first in tier.entries { is_done_with_pair(ties, suite, tier, first, second) }
    }

    spec before = ties
    var deciding = copy suite.entries[later].machines
    deciding.remove_all(tier.overridden)
    for next, earlier in tier.entries {
      invariant are_real(ties, suite)
      invariant every pair, _ in before { ties.has(pair) }
      invariant every first in tier.entries[..next] {
        is_done_with_pair(ties, suite, tier, first, later)
      }

      if not disagree(suite, earlier, later)
          or not deciding.has_any(suite.entries[earlier].machines)
          or ties.has((earlier, later)) {
        continue
      }

      proof a_new_tie_is_first(old ties, suite, earlier, later, cohort.tests[0])
      machines = in_both(deciding, suite.entries[earlier].machines)
      tie = Conflict { earlier, later, test: cohort.tests[0], machines }
      proof a_tie_in_a_tier_is_real(suite, cohort, tier, tie)
      ties[(earlier, later)] = tie
    }
  }
}

fn disagree(suite: Suite, earlier: Int, later: Int) -> Bool {
  0 <= earlier < later < suite.entries.size
    and suite.entries[earlier].expectation != suite.entries[later].expectation
    and suite.entries[earlier].path != suite.entries[later].path
}

// Hundreds of lines may repeat each other, so this rules out most lists without trying their pairs.
fn may_disagree(suite: Suite, positions: [Int]) -> Bool {
  claim result or every earlier in positions {
    every later in positions { not disagree(suite, earlier, later) }
  }

  first = suite.entries[positions.first() else return false]
  positions.any(at => suite.entries[at].expectation != first.expectation)
    and positions.any(at => suite.entries[at].path != first.path)
}

// Finds the tests that every machine skips.
import ./expectation { Expectation }
import ./path_index { lists_covering }
import ./positions { is_rising }
import ./precedence { applies, decides, expects, some_entry_decides, specificity }
import ./suite { Cohort, Suite }
import ./tiers { machines_of, tiers_of }

part proofs/never_run

pub data NeverRun {
  tests: List<Text>,
  skips: List<Int>,     // The entries that decide it on some machine, in order.
  is_deliberate: Bool,  // A skip with no condition would do it alone.
}

pub spec fn never_runs(suite: Suite, test: Str) -> Bool { is_disabled(suite, [], test) }

// Whether no machine would run the test even if every skip that has a condition were removed. If
// that's false of a test that never runs, then separate skips have disabled it.
pub spec fn is_skipped_deliberately(suite: Suite, test: Str) -> Bool {
  is_disabled(suite, conditional_skips(suite), test)
}

pub spec fn is_disabled_by_accident(suite: Suite, test: Str) -> Bool {
  never_runs(suite, test) and not is_skipped_deliberately(suite, test)
}

// Whether each test that would be disabled by accident without these entries already is.
pub spec fn adds_no_accident(suite: Suite, removed: [Int]) -> Bool {
  every test in suite.tests {
    if is_disabled(suite, removed, test) and not stays_deliberate(suite, removed, test) {
      is_disabled_by_accident(suite, test)
    }
  }
}

pub spec fn stays_deliberate(suite: Suite, removed: [Int], test: Str) -> Bool {
  is_disabled(suite, removed + conditional_skips(suite), test)
}

spec fn conditional_skips(suite: Suite) -> [Int] {
  claim every at: Int {
    result.has(at)
      == (0 <= at < suite.entries.size
        and suite.entries[at].has_condition
        and suite.entries[at].expectation == :skip)
  }

  range_list(0, suite.entries.size)
    .filter(at => suite.entries[at].has_condition and suite.entries[at].expectation == :skip)
}

pub spec fn is_disabled(suite: Suite, removed: [Int], test: Str) -> Bool {
  every machine in 0..suite.machines.size { is_skipped(suite, removed, test, machine) }
}

spec fn is_skipped(suite: Suite, removed: [Int], test: Str, machine: Int) -> Bool {
  every expected: Expectation {
    expects(suite, removed, test, machine, expected) == (expected == :skip)
  }
}

spec fn decides_anywhere(suite: Suite, at: Int, test: Str) -> Bool {
  any machine in 0..suite.machines.size { decides(suite, [], at, test, machine) }
}

// Whether `skips` are exactly the entries that decide the test on some machine.
spec fn lists_deciding(skips: [Int], suite: Suite, test: Str) -> Bool {
  every at: Int { skips.has(at) == decides_anywhere(suite, at, test) }
}

pub spec fn NeverRun.is_real(self, suite: Suite) -> Bool {
  @tests.size > 0
    and @skips.size > 0
    and is_rising(@skips)
    and (every at in @skips {
      0 <= at < suite.entries.size and suite.entries[at].expectation == :skip
    })
    and every test in @tests {
      suite.tests.has(test)
        and never_runs(suite, test)
        and lists_deciding(@skips, suite, test)
        and @is_deliberate == is_skipped_deliberately(suite, test)
    }
}

pub spec fn times_listed(all: [NeverRun], test: Text) -> Int {
  all.sum(found => found.tests.count_of(test))
}

pub fn find(suite: Suite) -> List<NeverRun> {
  claim every found in result { found.is_real(suite) }
  claim every test: Text { times_listed(result, test) <= 1 }
  claim every test in suite.tests {
    if never_runs(suite, test) {
      any found in result { found.tests.has(test) }
    }
  }

  var all = List<NeverRun>()
  for done, cohort in suite.cohorts {
    invariant every earlier in suite.cohorts[..done] {
      every test in earlier.tests {
        if never_runs(suite, test) {
          any found in all { found.tests.has(test) }
        }
      }
    }

    invariant every test: Text {
      times_listed(all, test) <= suite.cohorts[..done].sum(earlier => earlier.tests.count_of(test))
    }

    if find_in(suite, cohort) is some(found) { all.push(found) }
  }

  all
}

// Returns none if some machine runs the cohort's tests.
fn find_in(suite: Suite, cohort: Cohort) -> NeverRun? {
  proved require suite.cohorts.has(cohort)
  claim every test in cohort.tests { (result is not none) == never_runs(suite, test) }
  claim if result is some(found) { found.tests == cohort.tests and found.is_real(suite) }

  if not has_skips_everywhere(suite, cohort) { return none }

  winners = deciding_anywhere(suite, cohort)
  prove every test in cohort.tests {
    never_runs(suite, test) == every at in winners { suite.entries[at].expectation == :skip }
  } by {
    the_winners_settle_it(suite, winners, test)
  }

  if winners.any(at => suite.entries[at].expectation != :skip) { return none }

  proof only_skips_decide(suite, winners, cohort.tests[0])
  NeverRun { tests: cohort.tests, skips: winners, is_deliberate: is_deliberate(suite, cohort) }
}

// Whether every machine matches one of the cohort's skips. This quickly rules out most cohorts.
fn has_skips_everywhere(suite: Suite, cohort: Cohort) -> Bool {
  proved require suite.cohorts.has(cohort)
  claim every test in cohort.tests {
    if result { has_entries_everywhere(suite, test) } else { not never_runs(suite, test) }
  }

  skips = cohort.entries.filter(at => suite.entries[at].expectation == :skip)
  machine = machines_of(suite, skips).complement(suite.machines.size).first_from(0) else return true
  prove every test in cohort.tests {
    not expects(suite, [], test, machine, :skip) and not is_skipped(suite, [], test, machine)
  } by {
    // Without this step, the search is near its limit.
    prove every at, entry in suite.entries {
      if entry.path.covers(test) and entry.expectation == :skip {
        skips.has(at) and not entry.machines.has(machine)
      }
    }
  }

  false
}

fn deciding_anywhere(suite: Suite, cohort: Cohort) -> List<Int> {
  proved require suite.cohorts.has(cohort)
  claim is_rising(result)
  claim every test in cohort.tests { lists_deciding(result, suite, test) }

  var winners = Set<Int>()
  ranked = tiers_of(suite, cohort)
  for done, tier in ranked {
    invariant every test in cohort.tests {
      every at: Int {
        winners.has(at)
          == ((any higher in ranked[..done] { higher.entries.has(at) })
            and decides_anywhere(suite, at, test))
      }
    }

    own = tier.entries.filter(at => not tier.overridden.has_all(suite.entries[at].machines))
    proof tiers.a_tier_decides_unless_overridden(suite, cohort, tier)
    prove every test in cohort.tests {
      every at in tier.entries { own.has(at) == decides_anywhere(suite, at, test) }
    }

    winners.extend(own)
  }

  prove every test in cohort.tests {
    every at: Int { winners.has(at) == decides_anywhere(suite, at, test) }
  }

  winners.keys().sorted()
}

fn is_deliberate(suite: Suite, cohort: Cohort) -> Bool {
  proved require suite.cohorts.has(cohort)
  claim every test in cohort.tests { result == is_skipped_deliberately(suite, test) }

  skips = sole_skips(suite, cohort)
  prove every test in cohort.tests { skips.is_empty() != is_skipped_deliberately(suite, test) } by {
    deliberate_needs_a_sole_skip(suite, skips, test)
  }

  not skips.is_empty()
}

// Returns the skips with no condition, any one of which would disable a cohort's tests alone. A
// folder's skip doesn't count if a line further in turns the tests back on, for others to skip.
pub fn sole_skips(suite: Suite, cohort: Cohort) -> List<Int> {
  proved require suite.cohorts.has(cohort)
  claim every test in cohort.tests { lists_sole_skips(result, suite, test) }

  skips = cohort.entries.filter(
    at => suite.entries[at].expectation == :skip and not suite.entries[at].has_condition
  )
  if skips.is_empty() { return skips }

  rivals = cohort.entries.filter(
    at => suite.entries[at].expectation != :skip and not suite.entries[at].machines.is_empty()
  )
  prove every test in cohort.tests {
    every at: Int {
      is_sole_skip(suite, at, test)
        == (skips.has(at)
          and every other in rivals { specificity(suite, other) < specificity(suite, at) })
    }
  } by {
    prove lists_covering(cohort.entries, suite.entries, test)
    prove every other, entry in suite.entries {
      rivals.has(other)
        == (entry.path.covers(test)
          and entry.expectation != :skip
          and not entry.machines.is_empty())
    }
  }

  rival = rivals.max_by(at => specificity(suite, at)) else return skips
  skips.filter(at => specificity(suite, at) > specificity(suite, rival))
}

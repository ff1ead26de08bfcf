// Finds the tests that every machine skips.
import ./expectation { Expectation, passes }
import ./precedence { deciding, expects, specificity }
import ./suite { Cohort, Suite }

pub data NeverRun {
  tests: List<Text>,
  skips: List<Int>,     // The entries that decide it on some machine, in order.
  is_deliberate: Bool,  // A skip with no condition would do it alone.
}

pub spec fn never_runs(suite: Suite, test: Str) -> Bool {
  every machine in 0..suite.machines.size { is_skipped(suite, test, machine) }
}

spec fn is_skipped(suite: Suite, test: Str, machine: Int) -> Bool {
  every expected: Expectation {
    expects(suite, [], test, machine, expected) == (expected == :skip)
  }
}

pub fn find(suite: Suite) -> List<NeverRun> {
  claim every found in result {
    every test in found.tests { suite.tests.has(test) and never_runs(suite, test) }
  }

  claim every test in suite.tests {
    if never_runs(suite, test) {
      any found in result { found.tests.has(test) }
    }
  }

  var all = List<NeverRun>()
  for done, cohort in suite.cohorts {
    invariant every earlier in suite.cohorts[..done] {
      every test in earlier.tests {
        if never_runs(suite, test) {
          any found in all { found.tests.has(test) }
        }
      }
    }

    if not is_skipped_everywhere(suite, cohort) { continue }
    all.push(NeverRun {
      tests: cohort.tests,
      skips: deciding_anywhere(suite, cohort),
      is_deliberate: cohort.entries.any(at => skips_alone(suite, cohort, at)),
    })
  }

  all
}

fn is_skipped_everywhere(suite: Suite, cohort: Cohort) -> Bool {
  proved require suite.cohorts.has(cohort)
  claim every test in cohort.tests { result == never_runs(suite, test) }

  for machine in 0..suite.machines.size {
    if not is_skipped_on(suite, cohort, machine) { return false }
  }

  true
}

fn is_skipped_on(suite: Suite, cohort: Cohort, machine: Int) -> Bool {
  proved require suite.cohorts.has(cohort)
  claim every test in cohort.tests { result == is_skipped(suite, test, machine) }

  winners = deciding(suite, cohort, machine)
  prove every test in cohort.tests {
    if winners.is_empty() { expects(suite, [], test, machine, passes) }
  }

  prove every test in cohort.tests {
    every at in winners {
      expects(suite, [], test, machine, suite.entries[at].expectation)
    }
  }

  winners.size > 0 and winners.all(at => suite.entries[at].expectation == :skip)
}

fn deciding_anywhere(suite: Suite, cohort: Cohort) -> List<Int> {
  proved require suite.cohorts.has(cohort)

  var winners = Set<Int>()
  for machine in 0..suite.machines.size { winners.extend(deciding(suite, cohort, machine)) }

  winners.keys().sorted()
}

// A folder's skip doesn't count if a line further in turns the tests back on, for others to skip.
fn skips_alone(suite: Suite, cohort: Cohort, at: Int) -> Bool {
  entry = suite.entries[at]
  entry.expectation == :skip and not entry.has_condition and cohort.entries.all(other => {
    rival = suite.entries[other]
    rival.expectation == :skip
      or rival.machines.is_empty()
      or specificity(suite, other) < specificity(suite, at)
  })
}

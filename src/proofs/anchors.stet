// Why an entry is an anchor on just those machines where nothing as specific expects another thing.
part of anchors

spec fn says(suite: Suite, at: Int, expected: Expectation, machine: Int) -> Bool {
  0 <= at < suite.entries.size
    and suite.entries[at].expectation == expected
    and suite.entries[at].machines.has(machine)
}

spec fn is_expected(expecting: Expecting, expected: Expectation, machine: Int) -> Bool {
  expecting.get(expected) is some(machines) and machines.has(machine)
}

spec fn is_uncontested(entry: Entry, expecting: Expecting, machine: Int) -> Bool {
  entry.machines.has(machine) and every expected: Expectation {
    if is_expected(expecting, expected, machine) { expected == entry.expectation }
  }
}

proof fn the_uncontested_are_anchors(
  suite: Suite,
  cohort: Cohort,
  expecting: Expecting,
  at_risk: BitSet,
  anchor: Anchor,
  test: Str,
) {
  require suite.cohorts.has(cohort), cohort.tests.has(test), cohort.entries.has(anchor.at)
  require every machine: Int {
    at_risk.has(machine) == any at in cohort.entries {
      suite.entries[at].expectation != passes and suite.entries[at].machines.has(machine)
    }
  }

  require every expected: Expectation {
    every machine: Int {
      is_expected(expecting, expected, machine) == any at in cohort.entries {
        specificity(suite, at) >= specificity(suite, anchor.at)
          and says(suite, at, expected, machine)
      }
    }
  }

  require every machine: Int {
    anchor.machines.has(machine)
      == (at_risk.has(machine) and is_uncontested(suite.entries[anchor.at], expecting, machine))
  }

  claim anchor.is_real(suite, test)

  prove every at, entry in suite.entries { cohort.entries.has(at) == entry.path.covers(test) }
  prove every machine: Int {
    every at, entry in suite.entries {
      if applies(suite, at, test, machine)
          and specificity(suite, at) >= specificity(suite, anchor.at) {
        says(suite, at, entry.expectation, machine)
          and is_expected(expecting, entry.expectation, machine)
      }
    }
  }
}

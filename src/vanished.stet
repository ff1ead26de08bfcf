// Finds the entries whose tests no longer exist.
import ./entry_path { EntryPath }
import ./path_index { lists_covering }
import ./positions { is_rising, positions_in }
import ./suite { Suite }

pub spec fn has_vanished(suite: Suite, path: EntryPath) -> Bool {
  every test in suite.tests { not path.covers(test) }
}

// Returns their positions, in order.
pub fn find(suite: Suite) -> List<Int> {
  claim is_rising(result)
  claim every at in result { 0 <= at < suite.entries.size }
  claim every at, entry in suite.entries { result.has(at) == has_vanished(suite, entry.path) }

  prove every cohort in suite.cohorts {
    every at in cohort.entries {
      0 <= at < suite.entries.size and not has_vanished(suite, suite.entries[at].path)
    }
  } by {
    prove suite.tests.has(cohort.tests[0])
      and lists_covering(cohort.entries, suite.entries, cohort.tests[0])
  }

  covering = Set.of(suite.cohorts.flat_map(cohort => cohort.entries))
  positions_in(suite.entries).filter(at => not covering.has(at))
}

// Finds the entries whose tests no longer exist.
import ./entry_path { EntryPath }
import ./inventory
import ./pattern_index { PatternIndex }
import ./positions { is_rising, positions_in }
import ./suite { Suite }

pub spec fn has_vanished(suite: Suite, path: EntryPath) -> Bool {
  every test in suite.tests { not path.covers(test) }
}

// Returns their positions, in order.
pub fn find(suite: Suite) -> List<Int> {
  claim is_rising(result)
  claim every at in result { 0 <= at < suite.entries.size }
  claim every at, entry in suite.entries { result.has(at) == has_vanished(suite, entry.path) }

  prove every cohort in suite.cohorts {
    every at in cohort.entries {
      0 <= at < suite.entries.size and not has_vanished(suite, suite.entries[at].path)
    }
  }

  var covering = Set<Int>()
  for done, cohort in suite.cohorts {
    invariant every at: Int {
      covering.has(at) == any earlier in suite.cohorts[..done] { earlier.entries.has(at) }
    }

    covering.extend(cohort.entries)
  }

  positions_in(suite.entries).filter(at => not covering.has(at))
}

// For each of the entries at `gone`, returns the first test that it would cover but for the test's
// variant, if there is one.
pub fn first_variants(suite: Suite, gone: [Int]) -> Map<Int, Text> {
  var variants = Map<Int, Text>(), patterns = List<Int>()
  for at in gone {
    path = suite.entries[at].path
    if path.pattern is not none {
      patterns.push(at)
    } else if inventory.first_variant(suite.tests, path.text) is some(test) {
      variants[at] = test
    }
  }

  // A pattern that has a ? can't match what precedes a test's first one.
  entries = patterns.map(at => copy suite.entries[at])
  index = PatternIndex(entries)
  for test in suite.tests {
    (file, some(_)) = test.cut('?') else continue
    for found in index.matching(entries, file) {
      if not variants.has(patterns[found]) { variants[patterns[found]] = test }
    }
  }

  variants
}

// Which entries decide a test's expectation on a machine.
//
// The spec functions say what a list means, once the entries at the positions `removed` are gone.
// They try every entry, and share nothing with the code but each path's `specificity`, and
// `covers` for a test or a folder.
import ./expectation { Expectation, passes }
import ./suite { Suite }

part proofs/precedence

pub spec fn applies(suite: Suite, at: Int, test: Str, machine: Int) -> Bool {
  0 <= at < suite.entries.size
    and suite.entries[at].path.covers(test)
    and suite.entries[at].machines.has(machine)
}

// Whether the entry applies, and none that applies is more specific.
pub spec fn decides(suite: Suite, removed: [Int], at: Int, test: Str, machine: Int) -> Bool {
  applies(suite, at, test, machine)
    and not removed.has(at)
    and every other in 0..suite.entries.size {
      if applies(suite, other, test, machine) and not removed.has(other) {
        suite.entries[other].path.specificity <= suite.entries[at].path.specificity
      }
    }
}

// Whether both entries decide the test on the machine, and expect different things.
pub spec fn dispute(
  suite: Suite,
  removed: [Int],
  at: Int,
  other: Int,
  test: Str,
  machine: Int,
) -> Bool {
  decides(suite, removed, at, test, machine)
    and decides(suite, removed, other, test, machine)
    and suite.entries[at].expectation != suite.entries[other].expectation
}

// Whether the list expects this of the test. It expects several things where entries conflict.
pub spec fn expects(
  suite: Suite,
  removed: [Int],
  test: Str,
  machine: Int,
  expected: Expectation,
) -> Bool {
  if any at in 0..suite.entries.size { applies(suite, at, test, machine) and not removed.has(at) } {
    any at, entry in suite.entries {
      decides(suite, removed, at, test, machine) and entry.expectation == expected
    }
  } else {
    expected == passes
  }
}

pub fn specificity(suite: Suite, at: Int) -> Int { suite.entries[at].path.specificity }

// Why a test is skipped deliberately exactly when one skip with no condition would do it alone,
// and why the lines that decide a test that never runs are all skips.
part of never_run

// Whether it's a skip with no condition, and is more specific than any line that runs the test.
spec fn is_sole_skip(suite: Suite, at: Int, test: Str) -> Bool {
  0 <= at < suite.entries.size
    and covers(suite.entries[at].path, test)
    and suite.entries[at].expectation == :skip
    and not suite.entries[at].has_condition
    and every rival in suite.entries {
      if covers(rival.path, test) and rival.expectation != :skip and not rival.machines.is_empty() {
        rival.path.size < suite.entries[at].path.size
      }
    }
}

proof fn one_skip_suffices(suite: Suite, at: Int, test: Str) {
  require is_sole_skip(suite, at, test)
  claim is_skipped_deliberately(suite, test)

  prove every machine in 0..suite.machines.size {
    is_skipped(suite, conditional_skips(suite), test, machine)
  } by {
    some_entry_decides(suite, conditional_skips(suite), test, machine)
  }
}

// The skip that decides on the first machine has no condition, so it decides on all of them.
proof fn some_skip_suffices(suite: Suite, test: Str) {
  require is_skipped_deliberately(suite, test)
  claim any at in 0..suite.entries.size { is_sole_skip(suite, at, test) }

  removed = conditional_skips(suite)
  prove is_skipped(suite, removed, test, 0) and expects(suite, removed, test, 0, :skip)
  prove every at, entry in suite.entries {
    if decides(suite, removed, at, test, 0) and entry.expectation == :skip {
      is_sole_skip(suite, at, test)
    }
  } by {
    prove every other, rival in suite.entries {
      every machine in rival.machines {
        if covers(rival.path, test) and rival.expectation != :skip {
          rival.path.size < entry.path.size
        }
      }
    } by {
      rival_is_less_specific(suite, at, other, test, machine)
    }
  }
}

proof fn rival_is_less_specific(suite: Suite, at: Int, rival: Int, test: Str, machine: Int) {
  require is_skipped_deliberately(suite, test),
    decides(suite, conditional_skips(suite), at, test, 0)
  require applies(suite, rival, test, machine), suite.entries[rival].expectation != :skip
  claim suite.entries[rival].path.size < suite.entries[at].path.size

  removed = conditional_skips(suite)
  prove is_skipped(suite, removed, test, machine) and expects(suite, removed, test, machine, :skip)
}

proof fn only_skips_decide(suite: Suite, skips: [Int], test: Str) {
  require never_runs(suite, test), lists_deciding(skips, suite, test)
  claim skips.size > 0
  claim every at in skips {
    0 <= at < suite.entries.size and suite.entries[at].expectation == :skip
  }

  prove is_skipped(suite, [], test, 0) and expects(suite, [], test, 0, :skip)
  prove every at, entry in suite.entries {
    every machine in 0..suite.machines.size {
      if decides(suite, [], at, test, machine) { entry.expectation == :skip and skips.has(at) }
    }
  }
}

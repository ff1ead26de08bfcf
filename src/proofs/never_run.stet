// Why a test is skipped deliberately exactly when one skip with no condition would do it alone,
// and why the lines that decide a test that never runs are all skips.
part of never_run

// Whether it's a skip with no condition, and is more specific than any line that runs the test.
pub spec fn is_sole_skip(suite: Suite, at: Int, test: Str) -> Bool {
  0 <= at < suite.entries.size
    and suite.entries[at].path.covers(test)
    and suite.entries[at].expectation == :skip
    and not suite.entries[at].has_condition
    and every rival in suite.entries {
      if rival.path.covers(test) and rival.expectation != :skip and not rival.machines.is_empty() {
        rival.path.specificity < suite.entries[at].path.specificity
      }
    }
}

pub spec fn lists_sole_skips(skips: [Int], suite: Suite, test: Str) -> Bool {
  (every at in skips { is_sole_skip(suite, at, test) }) and every at in 0..suite.entries.size {
    if is_sole_skip(suite, at, test) { skips.has(at) }
  }
}

proof fn deliberate_needs_a_sole_skip(suite: Suite, skips: [Int], test: Str) {
  require lists_sole_skips(skips, suite, test)
  claim skips.is_empty() != is_skipped_deliberately(suite, test)

  if skips.size > 0 {
    one_skip_suffices(suite, conditional_skips(suite), skips[0], test)
  } else if is_skipped_deliberately(suite, test) {
    some_skip_suffices(suite, conditional_skips(suite), test)
  }
}

// A test stays deliberate as long as one of its sole skips stays.
pub proof fn a_sole_skip_holds(suite: Suite, removed: [Int], skips: [Int], test: Str) {
  require lists_sole_skips(skips, suite, test)
  require skips.is_empty() or any at in skips { not removed.has(at) }
  claim if is_skipped_deliberately(suite, test) { stays_deliberate(suite, removed, test) }

  deliberate_needs_a_sole_skip(suite, skips, test)
  if skips.first_where(at => not removed.has(at)) is some(kept) {
    one_skip_suffices(suite, removed + conditional_skips(suite), kept, test)
  }
}

// Without all its sole skips, a test either runs again or is disabled by accident.
pub proof fn an_accident_takes_over(suite: Suite, skips: [Int], test: Str) {
  require suite.tests.has(test), lists_sole_skips(skips, suite, test), skips.size > 0
  claim never_runs(suite, test)
  claim if is_disabled(suite, skips, test) { not adds_no_accident(suite, skips) }

  one_skip_suffices(suite, [], skips[0], test)
  deliberate_needs_a_sole_skip(suite, skips, test)
  if stays_deliberate(suite, skips, test) {
    some_skip_suffices(suite, skips + conditional_skips(suite), test)
  }
}

proof fn one_skip_suffices(suite: Suite, removed: [Int], at: Int, test: Str) {
  require is_sole_skip(suite, at, test), not removed.has(at)
  claim is_disabled(suite, removed, test)

  prove every machine in 0..suite.machines.size { is_skipped(suite, removed, test, machine) } by {
    some_entry_decides(suite, removed, test, machine)
  }
}

// Whether these are all skips, and include every one that has a condition.
spec fn leaves_no_conditional_skip(suite: Suite, removed: [Int]) -> Bool {
  every at, entry in suite.entries {
    if entry.expectation == :skip {
      removed.has(at) or not entry.has_condition
    } else {
      not removed.has(at)
    }
  }
}

// The skip that decides on the first machine has no condition, so it decides on all of them.
proof fn some_skip_suffices(suite: Suite, removed: [Int], test: Str) {
  require leaves_no_conditional_skip(suite, removed), is_disabled(suite, removed, test)
  claim any at in 0..suite.entries.size { is_sole_skip(suite, at, test) and not removed.has(at) }

  prove is_skipped(suite, removed, test, 0) and expects(suite, removed, test, 0, :skip)
  prove every at, entry in suite.entries {
    if decides(suite, removed, at, test, 0) and entry.expectation == :skip {
      is_sole_skip(suite, at, test)
    }
  } by {
    prove every other, rival in suite.entries {
      every machine in rival.machines.list() {
        if rival.path.covers(test) and rival.expectation != :skip {
          rival.path.specificity < entry.path.specificity
        }
      }
    } by {
      rival_is_less_specific(suite, removed, at, other, test, machine)
    }
  }
}

proof fn rival_is_less_specific(
  suite: Suite,
  removed: [Int],
  at: Int,
  rival: Int,
  test: Str,
  machine: Int,
) {
  require leaves_no_conditional_skip(suite, removed), is_disabled(suite, removed, test)
  require decides(suite, removed, at, test, 0)
  require applies(suite, rival, test, machine), suite.entries[rival].expectation != :skip
  claim suite.entries[rival].path.specificity < suite.entries[at].path.specificity
}

proof fn only_skips_decide(suite: Suite, skips: [Int], test: Str) {
  require never_runs(suite, test), lists_deciding(skips, suite, test)
  claim skips.size > 0
  claim every at in skips {
    0 <= at < suite.entries.size and suite.entries[at].expectation == :skip
  }

  prove is_skipped(suite, [], test, 0) and expects(suite, [], test, 0, :skip)
  prove every at, entry in suite.entries {
    every machine in 0..suite.machines.size {
      if decides(suite, [], at, test, machine) { entry.expectation == :skip and skips.has(at) }
    }
  }
}

spec fn has_entries_everywhere(suite: Suite, test: Str) -> Bool {
  every machine in 0..suite.machines.size {
    any at in 0..suite.entries.size { applies(suite, at, test, machine) }
  }
}

proof fn the_winners_settle_it(suite: Suite, winners: [Int], test: Str) {
  require has_entries_everywhere(suite, test), lists_deciding(winners, suite, test)
  require every at in winners { 0 <= at < suite.entries.size }
  claim never_runs(suite, test) == every at in winners { suite.entries[at].expectation == :skip }

  if never_runs(suite, test) { only_skips_decide(suite, winners, test) }
  prove every machine in 0..suite.machines.size {
    if every at in winners { suite.entries[at].expectation == :skip } {
      is_skipped(suite, [], test, machine)
    }
  } by {
    some_entry_decides(suite, [], test, machine)
  }
}

// Why keeping one anchor of each test on each machine, and one of its sole skips, is enough, and is
// needed.
part of redundancy

spec fn is_disputed(suite: Suite, test: Str, machine: Int) -> Bool {
  any at in 0..suite.entries.size {
    any other in 0..suite.entries.size { dispute(suite, [], at, other, test, machine) }
  }
}

spec fn entries_in_group(suite: Suite, test: Str, group: Group) -> [Int] {
  claim every at: Int { result.has(at) == is_in_group(suite, test, group, at) }

  range_list(0, suite.entries.size).filter(at => is_in_group(suite, test, group, at))
}

proof fn removal_is_safe(suite: Suite, spare: Set<Int>, removed: [Int]) {
  require every test in suite.tests { keeps_groups(suite, test, spare) }
  require every at in removed { spare.has(at) and not is_in_conflict(suite, at) }
  claim changes_nothing(suite, removed)

  prove every test in suite.tests {
    every machine in 0..suite.machines.size { is_unchanged(suite, removed, test, machine) }
  } by {
    holding = entries_in_group(suite, test, :anchors_on(machine))
    if holding.first_where(at => not spare.has(at)) is some(anchor) {
      an_anchor_holds(suite, removed, anchor, test, machine)
    } else if only_passes(suite, test, machine) {
      the_default_holds(suite, removed, test, machine)
    } else {
      prove every at: Int { not is_in_group(suite, test, :anchors_on(machine), at) }

      only_a_dispute_has_no_anchor(suite, test, machine)
      a_dispute_remains(suite, removed, test, machine)
    }
  }
}

proof fn only_a_dispute_has_no_anchor(suite: Suite, test: Str, machine: Int) {
  require not only_passes(suite, test, machine)
  require every at: Int { not is_anchor(suite, at, test, machine) }
  claim is_disputed(suite, test, machine)

  some_entry_decides(suite, [], test, machine)
}

proof fn an_anchor_holds(suite: Suite, removed: [Int], anchor: Int, test: Str, machine: Int) {
  require is_anchor(suite, anchor, test, machine), not removed.has(anchor)
  claim is_unchanged(suite, removed, test, machine)

  some_entry_decides(suite, removed, test, machine)
  some_entry_decides(suite, [], test, machine)
}

proof fn the_default_holds(suite: Suite, removed: [Int], test: Str, machine: Int) {
  require only_passes(suite, test, machine)
  claim is_unchanged(suite, removed, test, machine)

  some_entry_decides(suite, removed, test, machine)
  some_entry_decides(suite, [], test, machine)
}

// Each deciding entry disagrees with one of the two, so it's in a conflict, and stays.
proof fn a_dispute_remains(suite: Suite, removed: [Int], test: Str, machine: Int) {
  require suite.tests.has(test),
    0 <= machine < suite.machines.size,
    is_disputed(suite, test, machine)
  require every at in removed { not is_in_conflict(suite, at) }
  claim is_unchanged(suite, removed, test, machine)
  claim every at in 0..suite.entries.size {
    decides(suite, removed, at, test, machine) == decides(suite, [], at, test, machine)
  }

  prove every at in 0..suite.entries.size {
    every other in 0..suite.entries.size {
      if dispute(suite, [], at, other, test, machine) { is_in_conflict(suite, at) }
    }
  } by {
    conflicts.a_dispute_is_a_conflict(suite, min(at, other), max(at, other), test, machine)
  }

  prove every at in 0..suite.entries.size {
    if decides(suite, [], at, test, machine) { not removed.has(at) }
  }
}

// A dispute gives a test two expectations. So it had them before, and from the same entries.
proof fn removal_adds_no_conflict(suite: Suite, removed: [Int]) {
  require changes_nothing(suite, removed), every at in removed { not is_in_conflict(suite, at) }
  claim adds_no_conflict(suite, removed)

  prove every test in suite.tests {
    every machine in 0..suite.machines.size {
      every at in 0..suite.entries.size {
        every other in 0..suite.entries.size {
          if dispute(suite, removed, at, other, test, machine) {
            dispute(suite, [], at, other, test, machine)
          }
        }
      }
    }
  } by {
    prove is_unchanged(suite, removed, test, machine)
    prove expects(suite, removed, test, machine, suite.entries[at].expectation)
    prove expects(suite, removed, test, machine, suite.entries[other].expectation)
    a_dispute_remains(suite, removed, test, machine)
  }
}

proof fn a_sole_survivor_is_needed(
  suite: Suite,
  test: Str,
  group: Group,
  spare: Set<Int>,
  redundant: [Int],
  at: Int,
) {
  require suite.tests.has(test), is_sole_survivor(suite, test, group, spare, at)
  require every other in spare { redundant.has(other) }
  claim is_needed(suite, redundant, at)

  entries = entries_in_group(suite, test, group)
  prove entries.has(at)
  prove every other in entries {
    is_in_group(suite, test, group, other) and (other == at or redundant.has(other))
  }

  match group {
    :anchors_on(machine) => anchors_are_essential(suite, entries, at, test, machine)
    :sole_skips => sole_skips_are_essential(suite, entries, test)
  }

  prove not is_harmless(suite, entries)
}

// Without its anchors, a test is left to the most specific entry that expects something else.
proof fn anchors_are_essential(suite: Suite, removed: [Int], anchor: Int, test: Str, machine: Int) {
  require suite.tests.has(test), removed.has(anchor), not only_passes(suite, test, machine)
  require every at in removed { is_anchor(suite, at, test, machine) }
  require every at in 0..suite.entries.size {
    removed.has(at) or not is_anchor(suite, at, test, machine)
  }

  claim not changes_nothing(suite, removed)

  expected = suite.entries[anchor].expectation
  prove every at in removed { suite.entries[at].expectation == expected }
  if every at in 0..suite.entries.size {
    removed.has(at) or not applies(suite, at, test, machine)
  } {
    the_default_takes_over(suite, removed, test, machine)
  } else {
    some_entry_decides(suite, removed, test, machine)
    prove every at in 0..suite.entries.size {
      if decides(suite, removed, at, test, machine) {
        not is_anchor(suite, at, test, machine) and any other, entry in suite.entries {
          decides(suite, removed, other, test, machine) and entry.expectation != expected
        }
      }
    }

    prove every at, entry in suite.entries {
      if decides(suite, removed, at, test, machine) and entry.expectation != expected {
        expects(suite, removed, test, machine, entry.expectation)
          and not expects(suite, [], test, machine, entry.expectation)
      }
    }

    prove not is_unchanged(suite, removed, test, machine)
  }
}

proof fn the_default_takes_over(suite: Suite, removed: [Int], test: Str, machine: Int) {
  require suite.tests.has(test), 0 <= machine < suite.machines.size, removed.size > 0
  require every at in removed { applies(suite, at, test, machine) }
  require every at, entry in suite.entries {
    if applies(suite, at, test, machine) { removed.has(at) and entry.expectation != passes }
  }

  claim not changes_nothing(suite, removed)

  prove expects(suite, removed, test, machine, passes)
    and not expects(suite, [], test, machine, passes)
}

proof fn removal_adds_no_accident(suite: Suite, spare: Set<Int>, removed: [Int]) {
  require every test in suite.tests { keeps_groups(suite, test, spare) }
  require every at in removed { spare.has(at) }
  require changes_nothing(suite, removed)
  claim adds_no_accident(suite, removed)

  prove every test in suite.tests { is_disabled(suite, removed, test) == never_runs(suite, test) }

  prove every test in suite.tests {
    if never_run.is_skipped_deliberately(suite, test) {
      never_run.stays_deliberate(suite, removed, test)
    }
  } by {
    skips = entries_in_group(suite, test, :sole_skips)

    prove skips.is_empty() or is_in_group(suite, test, :sole_skips, skips[0])
    prove skips.is_empty() or any at in skips { not spare.has(at) }
    never_run.a_sole_skip_holds(suite, removed, skips, test)
  }
}

proof fn sole_skips_are_essential(suite: Suite, skips: [Int], test: Str) {
  require suite.tests.has(test), lists_sole_skips(skips, suite, test)
  claim skips.is_empty() or not is_harmless(suite, skips)

  if skips.size > 0 and changes_nothing(suite, skips) {
    never_run.an_accident_takes_over(suite, skips, test)
  }
}

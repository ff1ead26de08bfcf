// Why keeping one anchor of each test on each machine, and one of its sole skips, is enough, and is
// needed.
part of redundancy

spec fn is_anchor(suite: Suite, at: Int, test: Str, machine: Int) -> Bool {
  applies(suite, at, test, machine) and every other, entry in suite.entries {
    if applies(suite, other, test, machine)
        and entry.path.specificity >= suite.entries[at].path.specificity {
      entry.expectation == suite.entries[at].expectation
    }
  }
}

spec fn only_passes(suite: Suite, test: Str, machine: Int) -> Bool {
  every at, entry in suite.entries {
    if applies(suite, at, test, machine) { entry.expectation == passes }
  }
}

spec fn is_disputed(suite: Suite, test: Str, machine: Int) -> Bool {
  any at in 0..suite.entries.size {
    any other in 0..suite.entries.size { dispute(suite, [], at, other, test, machine) }
  }
}

spec fn are_anchors(group: [Int], suite: Suite, test: Str, machine: Int) -> Bool {
  opaque
  (every at in group { is_anchor(suite, at, test, machine) })
    and (group.size > 0 or only_passes(suite, test, machine) or is_disputed(suite, test, machine))
}

spec fn is_anchored_on(groups: [List<Int>], suite: Suite, test: Str, machine: Int) -> Bool {
  any group in groups { are_anchors(group, suite, test, machine) }
}

spec fn is_anchored(groups: [List<Int>], suite: Suite, test: Str) -> Bool {
  every machine in 0..suite.machines.size { is_anchored_on(groups, suite, test, machine) }
}

spec fn are_anchored(groups: [List<Int>], suite: Suite, cohorts: [Cohort]) -> Bool {
  every cohort in cohorts {
    every test in cohort.tests { is_anchored(groups, suite, test) }
  }
}

spec fn has_sole_skips(groups: [List<Int>], suite: Suite, test: Str) -> Bool {
  any group in groups { lists_sole_skips(group, suite, test) }
}

// Whether each group, if it has anyone in it, can't be removed whole.
spec fn are_essential(groups: [List<Int>], suite: Suite) -> Bool {
  every group in groups { group.is_empty() or not is_harmless(suite, group) }
}

proof fn removal_is_safe(suite: Suite, groups: [List<Int>], spare: Set<Int>, removed: [Int]) {
  require every test in suite.tests { is_anchored(groups, suite, test) }
  require every group in groups { thinning.has_survivor(group, spare) }
  require every at in removed { spare.has(at) and not is_in_conflict(suite, at) }
  claim changes_nothing(suite, removed)

  prove every test in suite.tests {
    every machine in 0..suite.machines.size {
      every group in groups {
        if are_anchors(group, suite, test, machine) { is_unchanged(suite, removed, test, machine) }
      }
    }
  } by {
    if group.first_where(at => not spare.has(at)) is some(anchor) {
      an_anchor_holds(suite, removed, anchor, test, machine)
    } else if only_passes(suite, test, machine) {
      the_default_holds(suite, removed, test, machine)
    } else {
      a_dispute_remains(suite, removed, test, machine)
    }
  }
}

proof fn an_anchor_holds(suite: Suite, removed: [Int], anchor: Int, test: Str, machine: Int) {
  require is_anchor(suite, anchor, test, machine), not removed.has(anchor)
  claim is_unchanged(suite, removed, test, machine)

  some_entry_decides(suite, removed, test, machine)
  some_entry_decides(suite, [], test, machine)
}

proof fn the_default_holds(suite: Suite, removed: [Int], test: Str, machine: Int) {
  require only_passes(suite, test, machine)
  claim is_unchanged(suite, removed, test, machine)

  some_entry_decides(suite, removed, test, machine)
  some_entry_decides(suite, [], test, machine)
}

// Each deciding entry disagrees with one of the two, so it's in a conflict, and stays.
proof fn a_dispute_remains(suite: Suite, removed: [Int], test: Str, machine: Int) {
  require suite.tests.has(test),
    0 <= machine < suite.machines.size,
    is_disputed(suite, test, machine)
  require every at in removed { not is_in_conflict(suite, at) }
  claim is_unchanged(suite, removed, test, machine)
  claim every at in 0..suite.entries.size {
    decides(suite, removed, at, test, machine) == decides(suite, [], at, test, machine)
  }

  prove every at in 0..suite.entries.size {
    every other in 0..suite.entries.size {
      if dispute(suite, [], at, other, test, machine) { is_in_conflict(suite, at) }
    }
  } by {
    conflicts.a_dispute_is_a_conflict(suite, min(at, other), max(at, other), test, machine)
  }

  prove every at in 0..suite.entries.size {
    if decides(suite, [], at, test, machine) { not removed.has(at) }
  }
}

// A dispute gives a test two expectations. So it had them before, and from the same entries.
proof fn removal_adds_no_conflict(suite: Suite, removed: [Int]) {
  require changes_nothing(suite, removed), every at in removed { not is_in_conflict(suite, at) }
  claim adds_no_conflict(suite, removed)

  prove every test in suite.tests {
    every machine in 0..suite.machines.size {
      every at in 0..suite.entries.size {
        every other in 0..suite.entries.size {
          if dispute(suite, removed, at, other, test, machine) {
            dispute(suite, [], at, other, test, machine)
          }
        }
      }
    }
  } by {
    prove is_unchanged(suite, removed, test, machine)
    prove expects(suite, removed, test, machine, suite.entries[at].expectation)
    prove expects(suite, removed, test, machine, suite.entries[other].expectation)
    a_dispute_remains(suite, removed, test, machine)
  }
}

proof fn samples_anchor_all(groups: [List<Int>], suite: Suite, cohort: Cohort) {
  require suite.cohorts.has(cohort)
  require every test in cohort.tests {
    every sample in cohort.samples { is_anchored_on(groups, suite, test, sample) }
  }

  claim every test in cohort.tests { is_anchored(groups, suite, test) }

  precedence.samples_suffice(suite, cohort)
  prove every test in cohort.tests {
    every machine in 0..suite.machines.size {
      every sample in cohort.samples {
        every group in groups {
          if precedence.is_alike_on(suite, test, machine, sample)
              and are_anchors(group, suite, test, sample) {
            are_anchors(group, suite, test, machine)
          }
        }
      }
    }
  } by {
    precedence.the_same_entries_decide(suite, test, machine, sample)
  }
}

proof fn the_default_takes_over(suite: Suite, group: [Int], test: Str, machine: Int) {
  require suite.tests.has(test), 0 <= machine < suite.machines.size, group.size > 0
  require every at in group { applies(suite, at, test, machine) }
  require every at, entry in suite.entries {
    if applies(suite, at, test, machine) { group.has(at) and entry.expectation != passes }
  }

  claim not changes_nothing(suite, group)

  prove expects(suite, group, test, machine, passes)
    and not expects(suite, [], test, machine, passes)
}

proof fn a_dissenter_takes_over(
  suite: Suite,
  group: [Int],
  dissenter: Int,
  test: Str,
  machine: Int,
) {
  require suite.tests.has(test), 0 <= machine < suite.machines.size, group.size > 0
  require applies(suite, dissenter, test, machine)
  require every at in group {
    applies(suite, at, test, machine)
      and suite.entries[at].path.specificity > suite.entries[dissenter].path.specificity
  }

  require every at, entry in suite.entries {
    if applies(suite, at, test, machine)
        and entry.path.specificity > suite.entries[dissenter].path.specificity {
      group.has(at) and entry.expectation != suite.entries[dissenter].expectation
    }
  }

  claim not changes_nothing(suite, group)

  prove applies(suite, group[0], test, machine) and decides(suite, group, dissenter, test, machine)

  // What the dissenter expects is the change, since the group overrode it before.
  prove expects(suite, group, test, machine, suite.entries[dissenter].expectation)
    and not expects(suite, [], test, machine, suite.entries[dissenter].expectation)
}

proof fn removal_adds_no_accident(
  suite: Suite,
  groups: [List<Int>],
  spare: Set<Int>,
  removed: [Int],
) {
  require every test in suite.tests { has_sole_skips(groups, suite, test) }
  require every group in groups { thinning.has_survivor(group, spare) }
  require every at in removed { spare.has(at) }
  require changes_nothing(suite, removed)
  claim adds_no_accident(suite, removed)

  prove every test in suite.tests { is_disabled(suite, removed, test) == never_runs(suite, test) }

  prove every test in suite.tests {
    every group in groups {
      if lists_sole_skips(group, suite, test) and never_run.is_skipped_deliberately(suite, test) {
        never_run.stays_deliberate(suite, removed, test)
      }
    }
  } by {
    never_run.a_sole_skip_holds(suite, removed, group, test)
  }
}

proof fn sole_skips_are_essential(suite: Suite, skips: [Int], test: Str) {
  require suite.tests.has(test), lists_sole_skips(skips, suite, test)
  claim skips.is_empty() or not is_harmless(suite, skips)

  if skips.size > 0 and changes_nothing(suite, skips) {
    never_run.an_accident_takes_over(suite, skips, test)
  }
}

// Finds lines that can be removed, in any combination, without changing an expectation or
// bringing a new conflict or never-run finding.
//
// It isn't enough that each line could go alone: of two duplicates, one has to stay. So this lists
// the *anchors* of each test on each machine. Those are the entries that apply, and that nothing as
// specific contradicts. While any one of them stays, the expectation holds, whatever else goes.
// In the same way, a test that's skipped deliberately has to keep one of the skips that make it so.
import ./conflicts { is_in_conflict }
import ./expectation { Expectation, passes }
import ./never_run { adds_no_accident, is_disabled, lists_sole_skips, never_runs }
import ./positions { is_rising }
import ./precedence {
  applies, applying, decides, dispute, expects, some_entry_decides, specificity,
}
import ./suite { Cohort, Suite }
import ./thinning

part proofs/redundancy

// Whether removing these entries changes no expectation, and brings no new never-run finding.
pub spec fn is_harmless(suite: Suite, removed: [Int]) -> Bool {
  changes_nothing(suite, removed) and adds_no_accident(suite, removed)
}

// Whether removing these entries leaves every test's expectation unchanged on every machine.
pub spec fn changes_nothing(suite: Suite, removed: [Int]) -> Bool {
  every test in suite.tests {
    every machine in 0..suite.machines.size { is_unchanged(suite, removed, test, machine) }
  }
}

spec fn is_unchanged(suite: Suite, removed: [Int], test: Str, machine: Int) -> Bool {
  every expected: Expectation {
    expects(suite, removed, test, machine, expected) == expects(suite, [], test, machine, expected)
  }
}

// Whether any two entries that would dispute a test without these already do. Those with the same
// path conflict whatever else is there, so a removal can't bring any other kind.
pub spec fn adds_no_conflict(suite: Suite, removed: [Int]) -> Bool {
  every test in suite.tests {
    every machine in 0..suite.machines.size {
      every at in 0..suite.entries.size {
        every other in 0..suite.entries.size {
          if dispute(suite, removed, at, other, test, machine) {
            dispute(suite, [], at, other, test, machine)
          }
        }
      }
    }
  }
}

// Whether removing the entry, alone or along with some of the `redundant` ones, does harm.
pub spec fn is_needed(suite: Suite, redundant: [Int], at: Int) -> Bool {
  any removed: List<Int> {
    removed.has(at)
      and (every other in removed { other == at or redundant.has(other) })
      and not is_harmless(suite, removed)
  }
}

// Returns the positions of the candidates that are redundant, in their given order.
pub fn find(suite: Suite, candidates: [Int]) -> List<Int> {
  proved require every at in candidates { not is_in_conflict(suite, at) }
  claim every at in result { candidates.has(at) }
  claim if is_rising(candidates) { is_rising(result) }
  claim every removed: List<Int> {
    if every at in removed { result.has(at) } {
      is_harmless(suite, removed) and adds_no_conflict(suite, removed)
    }
  }

  claim every at in candidates { result.has(at) or is_needed(suite, result, at) }

  groups = groups_to_keep(suite)
  spare = thinning.thin(groups, candidates.sorted_by(at => removal_order(suite, at)))
  prove every removed: List<Int> {
    if every at in removed { spare.has(at) } {
      is_harmless(suite, removed) and adds_no_conflict(suite, removed)
    }
  } by {
    removal_is_safe(suite, groups, spare, removed)
    removal_adds_no_accident(suite, groups, spare, removed)
    removal_adds_no_conflict(suite, removed)
  }

  redundant = candidates.filter(at => spare.has(at))
  prove every at in spare { redundant.has(at) }
  prove every at in candidates {
    every group in groups {
      if thinning.is_sole_survivor(group, spare, at) { is_needed(suite, redundant, at) }
    }
  }

  redundant
}

// Where lines repeat each other, the most general one stays, or else the first.
fn removal_order(suite: Suite, at: Int) -> (Int, Int, Bool, Int) {
  entry = suite.entries[at]
  (-specificity(suite, at), entry.machines.count(), not entry.has_condition, -at)
}

// Returns the groups of entries in each of which one has to stay.
fn groups_to_keep(suite: Suite) -> List<List<Int>> {
  claim every test in suite.tests { is_anchored(result, suite, test) }
  claim every test in suite.tests { has_sole_skips(result, suite, test) }
  claim are_essential(result, suite)

  all_anchors(suite) + all_sole_skips(suite)
}

// Returns the skips that make each test's disabling deliberate, without repeating a group.
fn all_sole_skips(suite: Suite) -> List<List<Int>> {
  claim every test in suite.tests { has_sole_skips(result, suite, test) }
  claim are_essential(result, suite)

  var groups = Set<List<Int>>()
  for done, cohort in suite.cohorts {
    invariant are_essential(groups.keys(), suite)
    invariant every earlier in suite.cohorts[..done] {
      every test in earlier.tests { has_sole_skips(groups.keys(), suite, test) }
    }

    skips = never_run.sole_skips(suite, cohort)
    proof sole_skips_are_essential(suite, skips, cohort.tests[0])
    groups.put(skips)
  }

  groups.keys()
}

// Returns the anchors of each test on each machine, without repeating a group.
fn all_anchors(suite: Suite) -> List<List<Int>> {
  claim every test in suite.tests { is_anchored(result, suite, test) }
  claim are_essential(result, suite)

  var groups = Set<List<Int>>()
  for done, cohort in suite.cohorts {
    invariant are_anchored(groups.keys(), suite, suite.cohorts[..done])
    invariant are_essential(groups.keys(), suite)

    for next, machine in cohort.samples {
      invariant are_essential(groups.keys(), suite)
      invariant are_anchored(groups.keys(), suite, suite.cohorts[..done])
      invariant every test in cohort.tests {
        every sample in cohort.samples[..next] {
          is_anchored_on(groups.keys(), suite, test, sample)
        }
      }

      groups.put(anchors(suite, cohort, machine))
    }

    proof samples_anchor_all(groups.keys(), suite, cohort)
  }

  groups.keys()
}

// This is empty where no anchor has to be kept: if every entry only repeats the default, or if the
// deciding ones conflict, since those are never candidates.
fn anchors(suite: Suite, cohort: Cohort, machine: Int) -> List<Int> {
  proved require suite.cohorts.has(cohort) and 0 <= machine < suite.machines.size
  claim every test in cohort.tests { are_anchors(result, suite, test, machine) }
  claim result.is_empty() or not changes_nothing(suite, result)

  positions = applying(suite, cohort, machine)
  winner = positions.max_by(at => specificity(suite, at)) else return []
  expected = suite.entries[winner].expectation
  dissenters = positions.filter(at => suite.entries[at].expectation != expected)
  dissenter = dissenters.max_by(at => specificity(suite, at)) else {
    if expected == passes { return [] }
    proof the_default_takes_over(suite, positions, cohort.tests[0], machine)
    return positions
  }

  prove every test in cohort.tests {
    specificity(suite, winner) > specificity(suite, dissenter)
      or dispute(suite, [], winner, dissenter, test, machine)
  }

  prove every test in cohort.tests {
    every at in positions {
      if specificity(suite, at) > specificity(suite, dissenter) {
        is_anchor(suite, at, test, machine)
      }
    }
  }

  group = positions.filter(at => specificity(suite, at) > specificity(suite, dissenter))
  prove if not group.is_empty() { not changes_nothing(suite, group) } by {
    a_dissenter_takes_over(suite, group, dissenter, cohort.tests[0], machine)
  }

  group
}

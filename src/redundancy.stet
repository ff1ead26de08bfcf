// Finds lines that can be removed, in any combination, without changing an expectation or
// bringing a new conflict or never-run finding.
//
// It isn't enough that each line could go alone: of two duplicates, one has to stay. So this leaves
// an entry in each of the groups that groups.stet describes.
import ./anchors { is_anchor, only_passes }
import ./conflicts { is_in_conflict }
import ./expectation { Expectation, passes }
import ./groups { Group, is_in_group }
import ./never_run { adds_no_accident, is_disabled, lists_sole_skips, never_runs }
import ./positions { is_rising }
import ./precedence { applies, decides, dispute, expects, some_entry_decides, specificity }
import ./suite { Suite }
import ./thinning { is_sole_survivor, keeps_groups }

part proofs/redundancy

// Whether removing these entries changes no expectation, and brings no new never-run finding.
pub spec fn is_harmless(suite: Suite, removed: [Int]) -> Bool {
  changes_nothing(suite, removed) and adds_no_accident(suite, removed)
}

// Whether removing these entries leaves every test's expectation unchanged on every machine.
pub spec fn changes_nothing(suite: Suite, removed: [Int]) -> Bool {
  every test in suite.tests {
    every machine in 0..suite.machines.size { is_unchanged(suite, removed, test, machine) }
  }
}

spec fn is_unchanged(suite: Suite, removed: [Int], test: Str, machine: Int) -> Bool {
  every expected: Expectation {
    expects(suite, removed, test, machine, expected) == expects(suite, [], test, machine, expected)
  }
}

// Whether any two entries that would dispute a test without these already do. Those with the same
// path conflict whatever else is there, so a removal can't bring any other kind.
pub spec fn adds_no_conflict(suite: Suite, removed: [Int]) -> Bool {
  every test in suite.tests {
    every machine in 0..suite.machines.size {
      every at in 0..suite.entries.size {
        every other in 0..suite.entries.size {
          if dispute(suite, removed, at, other, test, machine) {
            dispute(suite, [], at, other, test, machine)
          }
        }
      }
    }
  }
}

// Whether removing the entry, alone or along with some of the `redundant` ones, does harm.
pub spec fn is_needed(suite: Suite, redundant: [Int], at: Int) -> Bool {
  any removed: List<Int> {
    removed.has(at)
      and (every other in removed { other == at or redundant.has(other) })
      and not is_harmless(suite, removed)
  }
}

// Returns the positions of the candidates that are redundant, in their given order.
pub fn find(suite: Suite, candidates: [Int]) -> List<Int> {
  proved require every at in candidates { not is_in_conflict(suite, at) }
  proved require is_rising(candidates)
  claim every at in result { candidates.has(at) }
  claim is_rising(result)
  claim every removed: List<Int> {
    if every at in removed { result.has(at) } {
      is_harmless(suite, removed) and adds_no_conflict(suite, removed)
    }
  }

  claim every at in candidates { result.has(at) or is_needed(suite, result, at) }

  spare = thinning.thin(suite, candidates.sorted_by(at => removal_order(suite, at)))
  prove every removed: List<Int> {
    if every at in removed { spare.has(at) } {
      is_harmless(suite, removed) and adds_no_conflict(suite, removed)
    }
  } by {
    removal_is_safe(suite, spare, removed)
    removal_adds_no_accident(suite, spare, removed)
    removal_adds_no_conflict(suite, removed)
  }

  redundant = candidates.filter(at => spare.has(at))
  prove every at in spare { redundant.has(at) }
  prove every at in candidates {
    every test in suite.tests {
      every group: Group {
        if is_sole_survivor(suite, test, group, spare, at) { is_needed(suite, redundant, at) }
      }
    }
  } by {
    a_sole_survivor_is_needed(suite, test, group, spare, redundant, at)
  }

  redundant
}

// Where lines repeat each other, the most general one stays, or else the first.
fn removal_order(suite: Suite, at: Int) -> (Int, Int, Bool, Int) {
  entry = suite.entries[at]
  (-specificity(suite, at), entry.machines.count(), not entry.has_condition, -at)
}

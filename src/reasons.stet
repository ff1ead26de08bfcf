// Works out why each redundant line changes nothing. A reason only cites lines that stay.
import bitset { BitSet }
import ./precedence { specificity }
import ./suite { Suite }
import ./tiers { machines_of }

// What decides the line's tests in its place. This is empty if it matches no machine.
pub data Reason {
  repeats_default: Bool = false,
  repeats: Set<Int> = Set(),
  overridden_by: Set<Int> = Set(),
}

// Returns the reason for each of the redundant entries, in their order.
pub fn explain(suite: Suite, redundant: [Int]) -> Map<Int, Reason> {
  claim every at: Int { result.has(at) == redundant.has(at) }

  var reasons = Map.of(redundant, at => (at, Reason {}))
  for cohort in suite.cohorts {
    staying = cohort.entries.filter(at => not reasons.has(at))
    if staying.size == cohort.entries.size { continue }

    winners = first_to_decide(suite, staying)
    decided = machines_of(suite, staying)
    for at in cohort.entries {
      edit reason = reasons.get(at) else continue
      own = suite.entries[at].machines
      if not decided.has_all(own) { reason.repeats_default = true }
      for (winner, machines) in winners {
        if not machines.has_any(own) { continue }
        if specificity(suite, winner) > specificity(suite, at) {
          reason.overridden_by.add(winner)
        } else {
          reason.repeats.add(winner)
        }
      }
    }
  }

  reasons
}

// Returns each entry that's the first of the most specific on some machines, with those machines.
fn first_to_decide(suite: Suite, positions: [Int]) -> List<(Int, BitSet)> {
  var winners = List<(Int, BitSet)>(), taken = BitSet()
  for at in positions.sorted_by(at => -specificity(suite, at)) {
    if taken.has_all(suite.entries[at].machines) { continue }

    var machines = copy suite.entries[at].machines
    machines.remove_all(taken)
    taken.add_all(machines)
    winners.push((at, machines))
  }

  winners
}

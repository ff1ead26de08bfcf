// Works out why each redundant line changes nothing. A reason only cites lines that stay.
import ./precedence { applying, most_specific, specificity }
import ./suite { Suite }

// What decides the line's tests in its place. This is empty if it matches no machine.
pub data Reason {
  repeats_default: Bool = false,
  repeats: Set<Int> = Set(),
  overridden_by: Set<Int> = Set(),
}

// Returns the reason for each of the redundant entries, in their order.
pub fn explain(suite: Suite, redundant: [Int]) -> Map<Int, Reason> {
  claim every at: Int { result.has(at) == redundant.has(at) }

  var reasons = Map.of(redundant, at => (at, Reason {}))
  for cohort in suite.cohorts {
    if not cohort.entries.any(at => reasons.has(at)) { continue }
    for machine in cohort.samples {
      positions = applying(suite, cohort, machine)
      winners = most_specific(suite, positions.filter(at => not reasons.has(at)))
      for at in positions {
        edit reason = reasons.get(at) else continue
        match winners.first() {
          none => reason.repeats_default = true
          some(winner) if specificity(suite, winner) > specificity(suite, at) =>
            reason.overridden_by.add(winner)
          some(winner) => reason.repeats.add(winner)
        }
      }
    }
  }

  reasons
}

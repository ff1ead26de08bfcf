// Why some entry decides wherever any applies.
part of precedence

pub proof fn some_entry_decides(suite: Suite, removed: [Int], test: Str, machine: Int) {
  claim if any at in 0..suite.entries.size {
    applies(suite, at, test, machine) and not removed.has(at)
  } {
    any at in 0..suite.entries.size { decides(suite, removed, at, test, machine) }
  }

  if best_before(suite, removed, test, machine, suite.entries.size) is some(winner) {
    prove decides(suite, removed, winner, test, machine)
  }
}

// The most specific of the entries before `end` that apply and remain.
spec fn best_before(suite: Suite, removed: [Int], test: Str, machine: Int, end: Int) -> Int? {
  decreases end
  claim if result is some(best) {
    applies(suite, best, test, machine) and not removed.has(best)
  }

  claim every at in 0..end {
    if applies(suite, at, test, machine) and not removed.has(at) {
      result is some(best)
        and suite.entries[at].path.specificity <= suite.entries[best].path.specificity
    }
  }

  if end <= 0 { return none }
  last = end - 1
  earlier = best_before(suite, removed, test, machine, last)
  if not applies(suite, last, test, machine) or removed.has(last) { return earlier }
  if earlier is some(rival)
      and suite.entries[rival].path.specificity > suite.entries[last].path.specificity {
    return earlier
  }

  last
}

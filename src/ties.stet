// Finds the conflicts between different paths, which arise only where both decide a test.
import ./conflicts {
  Conflict, are_tied, has_no_pair_twice, is_tied_on_none_before, lists_pair, tie_on,
}
import ./positions { is_rising }
import ./precedence { deciding, is_alike_on }
import ./suite { Cohort, Suite }

// Those found so far, by their `earlier` and `later`.
type Ties = Map<(Int, Int), Conflict>

spec fn are_real(ties: Ties, suite: Suite) -> Bool {
  every pair, tie in ties {
    pair == (tie.earlier, tie.later) and tie.test is not none and tie.is_real(suite)
  }
}

spec fn has_ties_on(ties: Ties, suite: Suite, test: Str, machine: Int) -> Bool {
  every later in 0..suite.entries.size {
    every earlier in 0..later {
      if tie_on(suite, earlier, later, test, machine) { ties.has((earlier, later)) }
    }
  }
}

// Whether `ties` has every pair that disagrees in each of these lists of deciding entries.
spec fn has_ties_among(ties: Ties, suite: Suite, tried: Set<List<Int>>) -> Bool {
  every winners in tried {
    every earlier in winners {
      every later in winners {
        if disagree(suite, earlier, later) { ties.has((earlier, later)) }
      }
    }
  }
}

spec fn has_ties_before(ties: Ties, suite: Suite, first: Str) -> Bool {
  every test in suite.tests {
    first <= test
      or every machine in 0..suite.machines.size { has_ties_on(ties, suite, test, machine) }
  }
}

proof fn a_new_tie_is_first(ties: Ties, suite: Suite, earlier: Int, later: Int, first: Str) {
  require has_ties_before(ties, suite, first), not ties.has((earlier, later))
  claim is_tied_on_none_before(suite, earlier, later, first)
}

// Cohorts are in the order of their first tests, so each pair is met first in the cohort of the
// test that it should name.
pub fn find(suite: Suite) -> List<Conflict> {
  claim has_no_pair_twice(result)
  claim every tie in result { tie.test is not none and tie.is_real(suite) }
  claim every later in 0..suite.entries.size {
    every earlier in 0..later {
      if are_tied(suite, earlier, later) { lists_pair(result, earlier, later) }
    }
  }

  var ties: Ties = Map()
  var tried = Set<List<Int>>()
  for done, cohort in suite.cohorts {
    invariant are_real(ties, suite) and has_ties_among(ties, suite, tried)
    invariant every earlier in suite.cohorts[..done] {
      every test in earlier.tests {
        every machine in 0..suite.machines.size { has_ties_on(ties, suite, test, machine) }
      }
    }

    prove every test in suite.tests {
      every at, own in suite.cohorts {
        if own.tests.has(test) and at >= done { cohort.tests[0] <= test }
      }
    } by {
      prove suite.cohorts.map(each => each.tests)[at] == own.tests
      prove suite.cohorts.map(each => each.tests)[done] == cohort.tests
    }

    add_ties(edit ties, edit tried, suite, cohort)
  }

  prove every test in suite.tests {
    every machine in 0..suite.machines.size { has_ties_on(ties, suite, test, machine) }
  }

  prove every pair, tie in ties {
    ties.values().has(tie) and lists_pair(ties.values(), pair.0, pair.1)
  }

  ties.values()
}

// The same entries often decide many cohorts, so `tried` keeps their pairs from being tried again.
fn add_ties(edit ties: Ties, edit tried: Set<List<Int>>, suite: Suite, cohort: Cohort) {
  proved require suite.cohorts.has(cohort) and are_real(ties, suite)
  proved require has_ties_before(ties, suite, cohort.tests[0])
    and has_ties_among(ties, suite, tried)
  claim are_real(ties, suite) and has_ties_among(ties, suite, tried)
  claim every pair, _ in old ties { ties.has(pair) }
  claim every test in cohort.tests {
    every machine in 0..suite.machines.size { has_ties_on(ties, suite, test, machine) }
  }

  proof precedence.samples_suffice(suite, cohort)
  for done, machine in cohort.samples {
    invariant are_real(ties, suite) and has_ties_among(ties, suite, tried)
    invariant every pair, _ in old ties { ties.has(pair) }
    invariant every test in cohort.tests {
      every sample in cohort.samples[..done] { has_ties_on(ties, suite, test, sample) }
    }

    winners = deciding(suite, cohort, machine)
    prove every test in cohort.tests {
      every later in 0..suite.entries.size {
        every earlier in 0..later {
          tie_on(suite, earlier, later, test, machine)
            == (winners.has(earlier) and winners.has(later) and disagree(suite, earlier, later))
        }
      }
    }

    if not may_disagree(suite, winners) or tried.has(winners) { continue }

    spec before = ties
    pairs = disagreeing_pairs(suite, winners)
    for next, pair in pairs {
      invariant are_real(ties, suite)
      invariant every known, _ in before { ties.has(known) }
      invariant every added in pairs[..next] { ties.has(added) }

      if ties.has(pair) { continue }
      proof a_new_tie_is_first(old ties, suite, pair.0, pair.1, cohort.tests[0])
      ties[pair] = describe_tie(suite, cohort, pair.0, pair.1)
    }

    tried.add(winners)
  }

  prove every test in cohort.tests {
    every machine in 0..suite.machines.size {
      every sample in cohort.samples {
        if is_alike_on(suite, test, machine, sample) { has_ties_on(ties, suite, test, machine) }
      }
    }
  } by {
    precedence.the_same_entries_decide(suite, test, machine, sample)
    prove has_ties_on(ties, suite, test, sample)
  }
}

fn disagree(suite: Suite, earlier: Int, later: Int) -> Bool {
  0 <= earlier < later < suite.entries.size
    and suite.entries[earlier].expectation != suite.entries[later].expectation
    and suite.entries[earlier].path != suite.entries[later].path
}

// Hundreds of lines may repeat each other, so this rules out most lists without trying their pairs.
fn may_disagree(suite: Suite, winners: [Int]) -> Bool {
  claim result or every earlier in winners {
    every later in winners { not disagree(suite, earlier, later) }
  }

  first = suite.entries[winners.first() else return false]
  winners.any(at => suite.entries[at].expectation != first.expectation)
    and winners.any(at => suite.entries[at].path != first.path)
}

fn disagreeing_pairs(suite: Suite, winners: [Int]) -> List<(Int, Int)> {
  claim every pair: (Int, Int) {
    result.has(pair)
      == (winners.has(pair.0) and winners.has(pair.1) and disagree(suite, pair.0, pair.1))
  }

  winners.flat_map(
    later => winners
      .filter(earlier => disagree(suite, earlier, later))
      .map(earlier => (earlier, later))
  )
}

fn describe_tie(suite: Suite, cohort: Cohort, earlier: Int, later: Int) -> Conflict {
  proved require suite.cohorts.has(cohort)
  proved require any machine in 0..suite.machines.size {
    tie_on(suite, earlier, later, cohort.tests[0], machine)
  }

  proved require is_tied_on_none_before(suite, earlier, later, cohort.tests[0])
  claim result.earlier == earlier and result.later == later and result.test is not none
  claim result.is_real(suite)

  var machines = List<Int>()
  for machine in 0..suite.machines.size {
    invariant is_rising(machines)
    invariant every done: Int {
      machines.has(done)
        == (done < machine and tie_on(suite, earlier, later, cohort.tests[0], done))
    }

    winners = deciding(suite, cohort, machine)
    if winners.has(earlier) and winners.has(later) { machines.push(machine) }
  }

  Conflict { earlier, later, test: cohort.tests[0], machines }
}

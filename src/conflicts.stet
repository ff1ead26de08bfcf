// Finds equally specific entries that contradict each other on a real machine.
import ./path_index { PathIndex }
import ./positions { is_rising, positions_in }
import ./precedence { decides, deciding, is_alike_on }
import ./suite { Cohort, Suite }
import ./vanished { has_vanished }

// Two entries, and the machines on which they conflict, all by their positions in the suite. If
// their paths differ, `test` is the first that both decide, and the machines are that test's.
pub data Conflict { earlier: Int, later: Int, test: Text?, machines: List<Int> }

// Entries with the same path conflict wherever both match, even if others override them.
pub spec fn clash_on(suite: Suite, earlier: Int, later: Int, machine: Int) -> Bool {
  0 <= earlier < later < suite.entries.size
    and 0 <= machine < suite.machines.size
    and suite.entries[earlier].path == suite.entries[later].path
    and suite.entries[earlier].expectation != suite.entries[later].expectation
    and suite.entries[earlier].machines.has(machine)
    and suite.entries[later].machines.has(machine)
}

// Entries with different paths conflict only where both decide a test.
pub spec fn tie_on(suite: Suite, earlier: Int, later: Int, test: Str, machine: Int) -> Bool {
  0 <= earlier < later < suite.entries.size
    and 0 <= machine < suite.machines.size
    and suite.entries[earlier].path != suite.entries[later].path
    and suite.entries[earlier].expectation != suite.entries[later].expectation
    and decides(suite, [], earlier, test, machine)
    and decides(suite, [], later, test, machine)
}

spec fn are_tied(suite: Suite, earlier: Int, later: Int) -> Bool {
  any test in suite.tests {
    any machine in 0..suite.machines.size { tie_on(suite, earlier, later, test, machine) }
  }
}

pub spec fn are_in_conflict(suite: Suite, earlier: Int, later: Int) -> Bool {
  are_tied(suite, earlier, later)
    or any machine in 0..suite.machines.size { clash_on(suite, earlier, later, machine) }
}

pub spec fn is_in_conflict(suite: Suite, at: Int) -> Bool {
  any other in 0..suite.entries.size {
    are_in_conflict(suite, at, other) or are_in_conflict(suite, other, at)
  }
}

spec fn is_tied_on_none_before(suite: Suite, earlier: Int, later: Int, first: Str) -> Bool {
  every test in suite.tests {
    every machine in 0..suite.machines.size {
      if tie_on(suite, earlier, later, test, machine) { first <= test }
    }
  }
}

// Whether it names the right test, if any, and lists exactly the machines on which they conflict,
// each once and in the file's order.
pub spec fn Conflict.is_real(self, suite: Suite) -> Bool {
  @machines.size > 0 and is_rising(@machines) and match @test {
    none => every machine: Int {
      @machines.has(machine) == clash_on(suite, @earlier, @later, machine)
    }
    some(test) => suite.tests.has(test)
      and is_tied_on_none_before(suite, @earlier, @later, test)
      and every machine: Int {
        @machines.has(machine) == tie_on(suite, @earlier, @later, test, machine)
      }
  }
}

pub proof fn are_all_in_conflict(suite: Suite, conflicts: [Conflict]) {
  require every conflict in conflicts { conflict.is_real(suite) }
  claim every conflict in conflicts {
    0 <= conflict.earlier < conflict.later < suite.entries.size
      and are_in_conflict(suite, conflict.earlier, conflict.later)
  } by {
    prove conflict.machines.has(conflict.machines[0])
  }
}

pub proof fn a_dispute_is_a_conflict(
  suite: Suite,
  earlier: Int,
  later: Int,
  test: Str,
  machine: Int,
) {
  require suite.tests.has(test), 0 <= machine < suite.machines.size
  require earlier < later, precedence.dispute(suite, [], earlier, later, test, machine)
  claim are_in_conflict(suite, earlier, later)
    and not has_vanished(suite, suite.entries[later].path)

  prove clash_on(suite, earlier, later, machine) or tie_on(suite, earlier, later, test, machine)
}

// Whether they're in the order of their lines, so that no pair is listed twice.
pub spec fn are_in_order(conflicts: [Conflict]) -> Bool {
  every at, second in conflicts {
    every first in conflicts[..at] {
      first.later < second.later or (first.later == second.later and first.earlier < second.earlier)
    }
  }
}

pub spec fn lists_pair(conflicts: [Conflict], earlier: Int, later: Int) -> Bool {
  any conflict in conflicts { conflict.earlier == earlier and conflict.later == later }
}

pub spec fn lists_conflicts_of(conflicts: [Conflict], suite: Suite, later: Int) -> Bool {
  every earlier in 0..later {
    if are_in_conflict(suite, earlier, later) { lists_pair(conflicts, earlier, later) }
  }
}

// `current` has the positions of the entries that haven't vanished.
pub fn find(suite: Suite, current: [Int]) -> List<Conflict> {
  proved require is_rising(current)
  proved require every at, entry in suite.entries {
    has_vanished(suite, entry.path) or current.has(at)
  }

  claim are_in_order(result)
  claim every conflict in result { conflict.is_real(suite) and current.has(conflict.later) }
  claim every later in current { lists_conflicts_of(result, suite, later) }

  clashes = all_clashes(suite, current)
  ties = all_ties(suite)
  prove every clash in clashes {
    clash_on(suite, clash.earlier, clash.later, clash.machines[0])
  }

  prove every tie in ties {
    tie.test is some(test)
      and suite.tests.has(test)
      and tie_on(suite, tie.earlier, tie.later, test, tie.machines[0])
  }

  found = merged(clashes, ties)
  prove every later in current {
    every earlier in 0..later {
      if are_in_conflict(suite, earlier, later) { lists_pair(found, earlier, later) }
    }
  } by {
    prove lists_clash(clashes, suite, earlier, later)
    prove lists_pair(clashes, earlier, later) or lists_pair(ties, earlier, later)
  }

  found
}

spec fn has_no_pair_twice(conflicts: [Conflict]) -> Bool {
  every at, second in conflicts {
    every first in conflicts[..at] {
      first.later != second.later or first.earlier != second.earlier
    }
  }
}

fn merged(clashes: [Conflict], ties: [Conflict]) -> List<Conflict> {
  proved require has_no_pair_twice(clashes + ties)
  claim are_in_order(result)
  claim every conflict: Conflict {
    result.has(conflict) == (clashes.has(conflict) or ties.has(conflict))
  }

  (clashes + ties).sorted_by(conflict => (conflict.later, conflict.earlier))
}

// Returns the conflicts that the entries at `positions` have with earlier ones of the same path.
fn all_clashes(suite: Suite, positions: [Int]) -> List<Conflict> {
  proved require is_rising(positions)
  claim are_in_order(result)
  claim every conflict in result {
    conflict.is_real(suite) and conflict.test is none and positions.has(conflict.later)
  }

  claim every later in positions { lists_clashes_of(result, suite, later) }

  index = PathIndex(suite.entries)
  var found = List<Conflict>()
  for later in positions { found.append(clashes_of(suite, index, later)) }

  found
}

spec fn lists_clashes_of(conflicts: [Conflict], suite: Suite, later: Int) -> Bool {
  every earlier in 0..later { lists_clash(conflicts, suite, earlier, later) }
}

spec fn lists_clash(conflicts: [Conflict], suite: Suite, earlier: Int, later: Int) -> Bool {
  every machine in 0..suite.machines.size {
    if clash_on(suite, earlier, later, machine) { lists_pair(conflicts, earlier, later) }
  }
}

fn clashes_of(suite: Suite, index: PathIndex, later: Int) -> List<Conflict> {
  require 0 <= later < suite.entries.size
  proved require index.is_of(suite.entries)
  claim every conflict in result {
    conflict.is_real(suite) and conflict.test is none and conflict.later == later
  }

  claim lists_clashes_of(result, suite, later)
  claim are_in_order(result)

  entry = suite.entries[later]
  var found = List<Conflict>()
  rivals = index.with_path(entry.path.text)
  for done, earlier in rivals {
    invariant every rival in rivals[..done] { lists_clash(found, suite, rival, later) }
    invariant are_in_order(found)
    invariant every conflict in found {
      conflict.later == later and rivals[..done].has(conflict.earlier)
    }

    other = suite.entries[earlier]
    if earlier >= later or other.expectation == entry.expectation { continue }
    machines = positions_in(suite.machines)
      .filter(machine => other.machines.has(machine) and entry.machines.has(machine))
    if machines.size > 0 {
      found.push(Conflict { earlier, later, test: none, machines })
    }
  }

  found
}

// The conflicts between different paths, by their `earlier` and `later`.
type Ties = Map<(Int, Int), Conflict>

spec fn are_real(ties: Ties, suite: Suite) -> Bool {
  every pair, tie in ties {
    pair == (tie.earlier, tie.later) and tie.test is not none and tie.is_real(suite)
  }
}

spec fn has_ties_on(ties: Ties, suite: Suite, test: Str, machine: Int) -> Bool {
  every later in 0..suite.entries.size {
    every earlier in 0..later {
      if tie_on(suite, earlier, later, test, machine) { ties.has((earlier, later)) }
    }
  }
}

spec fn has_ties_before(ties: Ties, suite: Suite, first: Str) -> Bool {
  every test in suite.tests {
    first <= test
      or every machine in 0..suite.machines.size { has_ties_on(ties, suite, test, machine) }
  }
}

proof fn a_new_tie_is_first(ties: Ties, suite: Suite, earlier: Int, later: Int, first: Str) {
  require has_ties_before(ties, suite, first), not ties.has((earlier, later))
  claim is_tied_on_none_before(suite, earlier, later, first)
}

// Cohorts are in the order of their first tests, so each pair is met first in the cohort of the
// test that it should name.
fn all_ties(suite: Suite) -> List<Conflict> {
  claim has_no_pair_twice(result)
  claim every tie in result { tie.test is not none and tie.is_real(suite) }
  claim every later in 0..suite.entries.size {
    every earlier in 0..later {
      if are_tied(suite, earlier, later) { lists_pair(result, earlier, later) }
    }
  }

  var ties: Ties = Map()
  for done, cohort in suite.cohorts {
    invariant are_real(ties, suite)
    invariant every earlier in suite.cohorts[..done] {
      every test in earlier.tests {
        every machine in 0..suite.machines.size { has_ties_on(ties, suite, test, machine) }
      }
    }

    prove every test in suite.tests {
      every at, own in suite.cohorts {
        if own.tests.has(test) and at >= done { cohort.tests[0] <= test }
      }
    } by {
      prove suite.cohorts.map(each => each.tests)[at] == own.tests
      prove suite.cohorts.map(each => each.tests)[done] == cohort.tests
    }

    add_ties(edit ties, suite, cohort)
  }

  prove every test in suite.tests {
    every machine in 0..suite.machines.size { has_ties_on(ties, suite, test, machine) }
  }

  prove every pair, tie in ties {
    ties.values().has(tie) and lists_pair(ties.values(), pair.0, pair.1)
  }

  ties.values()
}

fn add_ties(edit ties: Ties, suite: Suite, cohort: Cohort) {
  proved require suite.cohorts.has(cohort) and are_real(ties, suite)
  proved require has_ties_before(ties, suite, cohort.tests[0])
  claim are_real(ties, suite)
  claim every pair, _ in old ties { ties.has(pair) }
  claim every test in cohort.tests {
    every machine in 0..suite.machines.size { has_ties_on(ties, suite, test, machine) }
  }

  proof precedence.samples_suffice(suite, cohort)
  for done, machine in cohort.samples {
    invariant are_real(ties, suite)
    invariant every pair, _ in old ties { ties.has(pair) }
    invariant every test in cohort.tests {
      every sample in cohort.samples[..done] { has_ties_on(ties, suite, test, sample) }
    }

    spec before = ties
    pairs = tied_pairs(suite, cohort, machine)
    for next, pair in pairs {
      invariant are_real(ties, suite)
      invariant every known, _ in before { ties.has(known) }
      invariant every added in pairs[..next] { ties.has(added) }

      if ties.has(pair) { continue }
      proof a_new_tie_is_first(old ties, suite, pair.0, pair.1, cohort.tests[0])
      ties[pair] = describe_tie(suite, cohort, pair.0, pair.1)
    }
  }

  prove every test in cohort.tests {
    every machine in 0..suite.machines.size {
      every sample in cohort.samples {
        if is_alike_on(suite, test, machine, sample) { has_ties_on(ties, suite, test, machine) }
      }
    }
  } by {
    precedence.the_same_entries_decide(suite, test, machine, sample)
    prove has_ties_on(ties, suite, test, sample)
  }
}

fn tied_pairs(suite: Suite, cohort: Cohort, machine: Int) -> List<(Int, Int)> {
  proved require suite.cohorts.has(cohort) and 0 <= machine < suite.machines.size
  claim every test in cohort.tests {
    every pair: (Int, Int) {
      result.has(pair) == tie_on(suite, pair.0, pair.1, test, machine)
    }
  }

  disagreeing_pairs(suite, deciding(suite, cohort, machine))
}

fn disagree(suite: Suite, earlier: Int, later: Int) -> Bool {
  0 <= earlier < later < suite.entries.size
    and suite.entries[earlier].expectation != suite.entries[later].expectation
    and suite.entries[earlier].path != suite.entries[later].path
}

fn disagreeing_pairs(suite: Suite, winners: [Int]) -> List<(Int, Int)> {
  claim every pair: (Int, Int) {
    result.has(pair)
      == (winners.has(pair.0) and winners.has(pair.1) and disagree(suite, pair.0, pair.1))
  }

  winners.flat_map(
    later => winners
      .filter(earlier => disagree(suite, earlier, later))
      .map(earlier => (earlier, later))
  )
}

fn describe_tie(suite: Suite, cohort: Cohort, earlier: Int, later: Int) -> Conflict {
  proved require suite.cohorts.has(cohort)
  proved require any machine in 0..suite.machines.size {
    tie_on(suite, earlier, later, cohort.tests[0], machine)
  }

  proved require is_tied_on_none_before(suite, earlier, later, cohort.tests[0])
  claim result.earlier == earlier and result.later == later and result.test is not none
  claim result.is_real(suite)

  var machines = List<Int>()
  for machine in 0..suite.machines.size {
    invariant is_rising(machines)
    invariant every done: Int {
      machines.has(done)
        == (done < machine and tie_on(suite, earlier, later, cohort.tests[0], done))
    }

    winners = deciding(suite, cohort, machine)
    if winners.has(earlier) and winners.has(later) { machines.push(machine) }
  }

  Conflict { earlier, later, test: cohort.tests[0], machines }
}

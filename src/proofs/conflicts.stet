// Why each conflict that's listed is one, and why so is any dispute over a test.
part of conflicts

pub proof fn are_all_in_conflict(suite: Suite, conflicts: [Conflict]) {
  require every conflict in conflicts { conflict.is_real(suite) }
  claim every conflict in conflicts {
    0 <= conflict.earlier < conflict.later < suite.entries.size
      and are_in_conflict(suite, conflict.earlier, conflict.later)
  } by {
    prove conflict.machines.has(conflict.machines[0])
  }
}

pub proof fn a_dispute_is_a_conflict(
  suite: Suite,
  earlier: Int,
  later: Int,
  test: Str,
  machine: Int,
) {
  require suite.tests.has(test), 0 <= machine < suite.machines.size
  require earlier < later, precedence.dispute(suite, [], earlier, later, test, machine)
  claim are_in_conflict(suite, earlier, later)
    and not has_vanished(suite, suite.entries[later].path)
}

// Why a folder's clashes are those of its own entries, why its ties are those of a suite that has
// only its tests, and why any dispute over one of those tests is among them.
part of narrowing

spec fn is_cut_from(inner: Suite, suite: Suite, folder: Folder) -> Bool {
  inner.entries == suite.entries and inner.machines == suite.machines and every test: Text {
    inner.tests.has(test) == (suite.tests.has(test) and folder.holds(test))
  }
}

spec fn clash_in(suite: Suite, folder: Folder, earlier: Int, later: Int) -> Bool {
  (any machine in 0..suite.machines.size { clash_on(suite, earlier, later, machine) })
    and covers_a_test_in(suite, folder, suite.entries[later].path)
}

spec fn tie_in(suite: Suite, folder: Folder, earlier: Int, later: Int) -> Bool {
  any test in suite.tests {
    folder.holds(test)
      and any machine in 0..suite.machines.size { tie_on(suite, earlier, later, test, machine) }
  }
}

spec fn lists_clashes_in(found: [Conflict], suite: Suite, folder: Folder) -> Bool {
  (every clash in found {
    clash_in(suite, folder, clash.earlier, clash.later) and is_real_in(clash, suite, folder)
  })
    and every later in 0..suite.entries.size {
      every earlier in 0..later {
        if clash_in(suite, folder, earlier, later) { lists_pair(found, earlier, later) }
      }
    }
}

spec fn lists_ties_in(found: [Conflict], suite: Suite, folder: Folder) -> Bool {
  (every tie in found {
    tie_in(suite, folder, tie.earlier, tie.later) and is_real_in(tie, suite, folder)
  })
    and every later in 0..suite.entries.size {
      every earlier in 0..later {
        if tie_in(suite, folder, earlier, later) { lists_pair(found, earlier, later) }
      }
    }
}

proof fn both_kinds_are_the_folders(
  suite: Suite,
  folder: Folder,
  clashing: [Conflict],
  tied: [Conflict],
  found: [Conflict],
) {
  require lists_clashes_in(clashing, suite, folder), lists_ties_in(tied, suite, folder)
  require are_in_order(found)
  require every conflict: Conflict {
    found.has(conflict) == (clashing.has(conflict) or tied.has(conflict))
  }

  claim lists_conflicts_in(found, suite, folder)

  prove every conflict in found {
    are_in_conflict_in(suite, folder, conflict.earlier, conflict.later)
      and is_real_in(conflict, suite, folder)
  }

  prove every later in 0..suite.entries.size {
    every earlier in 0..later {
      if are_in_conflict_in(suite, folder, earlier, later) { lists_pair(found, earlier, later) }
    }
  } by {
    prove lists_pair(clashing, earlier, later) or lists_pair(tied, earlier, later)
  }
}

proof fn the_own_clashes_are_the_folders(
  suite: Suite,
  folder: Folder,
  whole: [Conflict],
  own: Set<Int>,
  found: [Conflict],
) {
  require lists_conflicts_in(whole, suite, folders.top)
  require every at, entry in suite.entries { own.has(at) == belongs_to(suite, folder, entry.path) }
  require every conflict: Conflict {
    found.has(conflict)
      == (whole.has(conflict) and conflict.test is none and own.has(conflict.later))
  }

  claim lists_clashes_in(found, suite, folder)

  prove every clash in found {
    clash_in(suite, folder, clash.earlier, clash.later) and is_real_in(clash, suite, folder)
  } by {
    prove whole.has(clash) and clash_on(suite, clash.earlier, clash.later, clash.machines[0])
  }

  prove every conflict in whole {
    if clash_in(suite, folder, conflict.earlier, conflict.later) { found.has(conflict) }
  } by {
    prove conflict.machines.has(conflict.machines[0]) and conflict.test is none
  }

  prove every later in 0..suite.entries.size {
    every earlier in 0..later {
      if clash_in(suite, folder, earlier, later) { lists_pair(found, earlier, later) }
    }
  } by {
    prove lists_pair(whole, earlier, later)
  }
}

proof fn the_inner_ties_are_the_folders(
  suite: Suite,
  folder: Folder,
  inner: Suite,
  found: [Conflict],
) {
  require is_cut_from(inner, suite, folder)
  require every tie in found { tie.test is not none and tie.is_real(inner) }
  require every later in 0..inner.entries.size {
    every earlier in 0..later {
      if are_tied(inner, earlier, later) { lists_pair(found, earlier, later) }
    }
  }

  claim lists_ties_in(found, suite, folder)

  conflicts.are_all_in_conflict(inner, found)
  prove every tie in found {
    tie_in(suite, folder, tie.earlier, tie.later) and is_real_in(tie, suite, folder)
  } by {
    a_real_conflict_is_real_in(suite, folder, inner, tie)
    prove tie.machines.has(tie.machines[0]) and are_tied(inner, tie.earlier, tie.later)
  }

  prove every later in 0..suite.entries.size {
    every earlier in 0..later {
      if tie_in(suite, folder, earlier, later) { lists_pair(found, earlier, later) }
    }
  } by {
    a_pair_conflicts_alike(suite, folder, inner, earlier, later)
  }
}

// Without this lemma, the search is near its limit.
proof fn a_real_conflict_is_real_in(
  suite: Suite,
  folder: Folder,
  inner: Suite,
  conflict: Conflict,
) {
  require is_cut_from(inner, suite, folder), conflict.is_real(inner)
  require 0 <= conflict.earlier < conflict.later < suite.entries.size
  claim is_real_in(conflict, suite, folder)

  a_pair_conflicts_alike(suite, folder, inner, conflict.earlier, conflict.later)
  if conflict.test is some(first) {
    prove every test in suite.tests {
      every machine in 0..suite.machines.size {
        if folder.holds(test) and tie_on(suite, conflict.earlier, conflict.later, test, machine) {
          inner.tests.has(test)
            and tie_on(inner, conflict.earlier, conflict.later, test, machine)
            and first <= test
        }
      }
    }
  }
}

// Which entries decide a test doesn't depend on what other tests there are.
proof fn a_pair_conflicts_alike(
  suite: Suite,
  folder: Folder,
  inner: Suite,
  earlier: Int,
  later: Int,
) {
  require is_cut_from(inner, suite, folder), 0 <= earlier < later < suite.entries.size
  claim every machine: Int {
    clash_on(inner, earlier, later, machine) == clash_on(suite, earlier, later, machine)
  }

  claim every test: Text {
    every machine: Int {
      tie_on(inner, earlier, later, test, machine) == tie_on(suite, earlier, later, test, machine)
    }
  }

  claim tie_in(suite, folder, earlier, later) == are_tied(inner, earlier, later)
}

// So a claim on any folder's conflicts also says what a run without --only reports.
pub proof fn the_top_folder_has_every_conflict(suite: Suite, earlier: Int, later: Int) {
  require 0 <= earlier < later < suite.entries.size
  claim are_in_conflict_in(suite, folders.top, earlier, later)
    == (conflicts.are_in_conflict(suite, earlier, later)
      and not has_vanished(suite, suite.entries[later].path))
}

pub proof fn a_dispute_is_a_conflict_in(
  suite: Suite,
  folder: Folder,
  earlier: Int,
  later: Int,
  test: Str,
  machine: Int,
) {
  require suite.tests.has(test), 0 <= machine < suite.machines.size, earlier < later
  claim if folder.holds(test) and dispute(suite, [], earlier, later, test, machine) {
    are_in_conflict_in(suite, folder, earlier, later)
  }
}

pub proof fn the_later_lines_are_those_in_conflict(
  suite: Suite,
  folder: Folder,
  found: [Conflict],
) {
  require lists_conflicts_in(found, suite, folder)
  claim every later in 0..suite.entries.size {
    (any conflict in found { conflict.later == later })
      == any earlier in 0..later { are_in_conflict_in(suite, folder, earlier, later) }
  }

  claim every conflict in found {
    0 <= conflict.earlier < conflict.later < suite.entries.size
      and belongs_to(suite, folder, suite.entries[conflict.later].path)
  }
}

pub proof fn only_accidents_in_the_folder_count(suite: Suite, folder: Folder, all: [NeverRun]) {
  require every found in all { found.is_real(suite) }
  require every test: Text {
    times_listed(all, test)
      == Int(suite.tests.has(test) and folder.holds(test) and never_runs(suite, test))
  }

  claim (every found in all { found.is_deliberate }) == every test in suite.tests {
    not (folder.holds(test) and is_disabled_by_accident(suite, test))
  }

  prove every found in all {
    found.tests.has(found.tests[0]) and times_listed(all, found.tests[0]) > 0
  }
}

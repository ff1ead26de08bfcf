// Why a folder's conflicts are those of a suite that has only its tests, and why any dispute over
// one of those tests is among them.
part of narrowing

spec fn is_cut_from(inner: Suite, suite: Suite, folder: Folder) -> Bool {
  inner.entries == suite.entries and inner.machines == suite.machines and every test: Text {
    inner.tests.has(test) == (suite.tests.has(test) and folder.holds(test))
  }
}

proof fn the_inner_conflicts_are_the_folders(
  suite: Suite,
  folder: Folder,
  inner: Suite,
  found: [Conflict],
) {
  require is_cut_from(inner, suite, folder), are_in_order(found)
  require every conflict in found {
    conflict.is_real(inner)
      and 0 <= conflict.later < inner.entries.size
      and not has_vanished(inner, inner.entries[conflict.later].path)
  }

  require every later, entry in inner.entries {
    has_vanished(inner, entry.path) or conflicts.lists_conflicts_of(found, inner, later)
  }

  claim lists_conflicts_in(found, suite, folder)

  conflicts.are_all_in_conflict(inner, found)
  prove every conflict in found {
    are_in_conflict_in(suite, folder, conflict.earlier, conflict.later)
      and is_real_in(conflict, suite, folder)
  } by {
    a_pair_conflicts_alike(suite, folder, inner, conflict.earlier, conflict.later)
    a_real_conflict_is_real_in(suite, folder, inner, conflict)
  }

  prove every later in 0..suite.entries.size {
    every earlier in 0..later {
      if are_in_conflict_in(suite, folder, earlier, later) { lists_pair(found, earlier, later) }
    }
  } by {
    a_pair_conflicts_alike(suite, folder, inner, earlier, later)
  }
}

// Without this lemma, the search is near its limit.
proof fn a_real_conflict_is_real_in(
  suite: Suite,
  folder: Folder,
  inner: Suite,
  conflict: Conflict,
) {
  require is_cut_from(inner, suite, folder), conflict.is_real(inner)
  require 0 <= conflict.earlier < conflict.later < suite.entries.size
  claim is_real_in(conflict, suite, folder)

  a_pair_conflicts_alike(suite, folder, inner, conflict.earlier, conflict.later)
  if conflict.test is some(first) {
    prove every test in suite.tests {
      every machine in 0..suite.machines.size {
        if folder.holds(test) and tie_on(suite, conflict.earlier, conflict.later, test, machine) {
          inner.tests.has(test)
            and tie_on(inner, conflict.earlier, conflict.later, test, machine)
            and first <= test
        }
      }
    }
  }
}

// Which entries decide a test doesn't depend on what other tests there are.
proof fn a_pair_conflicts_alike(
  suite: Suite,
  folder: Folder,
  inner: Suite,
  earlier: Int,
  later: Int,
) {
  require is_cut_from(inner, suite, folder), 0 <= earlier < later < suite.entries.size
  claim every machine: Int {
    clash_on(inner, earlier, later, machine) == clash_on(suite, earlier, later, machine)
  }

  claim every test: Text {
    every machine: Int {
      tie_on(inner, earlier, later, test, machine) == tie_on(suite, earlier, later, test, machine)
    }
  }

  claim are_in_conflict_in(suite, folder, earlier, later)
    == (conflicts.are_in_conflict(inner, earlier, later)
      and not has_vanished(inner, inner.entries[later].path))
}

pub proof fn a_dispute_is_a_conflict_in(
  suite: Suite,
  folder: Folder,
  earlier: Int,
  later: Int,
  test: Str,
  machine: Int,
) {
  require suite.tests.has(test), 0 <= machine < suite.machines.size, earlier < later
  claim if folder.holds(test) and dispute(suite, [], earlier, later, test, machine) {
    are_in_conflict_in(suite, folder, earlier, later)
  }
}

pub proof fn only_accidents_in_the_folder_count(suite: Suite, folder: Folder, all: [NeverRun]) {
  require every found in all { found.is_real(suite) }
  require every test: Text {
    times_listed(all, test)
      == Int(suite.tests.has(test) and folder.holds(test) and never_runs(suite, test))
  }

  claim (every found in all { found.is_deliberate }) == every test in suite.tests {
    not (folder.holds(test) and is_disabled_by_accident(suite, test))
  }

  prove every found in all {
    found.tests.has(found.tests[0]) and times_listed(all, found.tests[0]) > 0
  }
}

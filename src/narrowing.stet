// Narrows an audit's findings to one folder.
//
// The whole suite is audited first, since an entry may cover tests elsewhere too. If only the
// folder's tests were looked at, a line that others need could be called vanished or redundant.
import ./audit { Findings }
import ./conflicts { Conflict, are_in_order, are_tied, clash_on, lists_pair, tie_on }
import ./entry_path { EntryPath }
import ./folders { Folder }
import ./inventory { Inventory }
import ./never_run { NeverRun, is_disabled_by_accident, never_runs, times_listed }
import ./positions { is_rising, positions_in }
import ./precedence { dispute }
import ./suite { Suite }
import ./ties
import ./vanished { has_vanished }

part proofs/narrowing

pub spec fn covers_a_test_in(suite: Suite, folder: Folder, path: EntryPath) -> Bool {
  any test in suite.tests { folder.holds(test) and path.covers(test) }
}

// Whether an entry with this path is one of the folder's. Every entry is one of the top folder's.
pub spec fn belongs_to(suite: Suite, folder: Folder, path: EntryPath) -> Bool {
  covers_a_test_in(suite, folder, path) or (has_vanished(suite, path) and folder.holds(path.text))
}

// Whether these are the positions of exactly the folder's entries, in order.
pub spec fn lists_entries_in(positions: [Int], suite: Suite, folder: Folder) -> Bool {
  is_rising(positions) and every at: Int {
    positions.has(at)
      == (0 <= at < suite.entries.size and belongs_to(suite, folder, suite.entries[at].path))
  }
}

// Whether they're the folder's entries and have the same path, or both decide a test in it.
pub spec fn are_in_conflict_in(suite: Suite, folder: Folder, earlier: Int, later: Int) -> Bool {
  any test in suite.tests {
    folder.holds(test) and any machine in 0..suite.machines.size {
      tie_on(suite, earlier, later, test, machine)
        or (clash_on(suite, earlier, later, machine) and suite.entries[later].path.covers(test))
    }
  }
}

// Whether it names the folder's first test that both decide, if their paths differ, and lists
// exactly the machines on which they conflict, each once and in the file's order.
spec fn is_real_in(conflict: Conflict, suite: Suite, folder: Folder) -> Bool {
  Conflict { earlier, later, machines, .. } = conflict
  machines.size > 0 and is_rising(machines) and match conflict.test {
    none => every machine: Int {
      machines.has(machine) == clash_on(suite, earlier, later, machine)
    }
    some(first) => suite.tests.has(first)
      and folder.holds(first)
      and (every test in suite.tests {
        every machine in 0..suite.machines.size {
          if folder.holds(test) and tie_on(suite, earlier, later, test, machine) { first <= test }
        }
      })
      and every machine: Int {
        machines.has(machine) == tie_on(suite, earlier, later, first, machine)
      }
  }
}

// Whether these are exactly the folder's conflicts, in the order of their lines.
pub spec fn lists_conflicts_in(found: [Conflict], suite: Suite, folder: Folder) -> Bool {
  are_in_order(found)
    and (every conflict in found {
      are_in_conflict_in(suite, folder, conflict.earlier, conflict.later)
        and is_real_in(conflict, suite, folder)
    })
    and every later in 0..suite.entries.size {
      every earlier in 0..later {
        if are_in_conflict_in(suite, folder, earlier, later) { lists_pair(found, earlier, later) }
      }
    }
}

// Returns the positions of the folder's entries. `gone` has those of all that have vanished.
fn entries_in(suite: Suite, gone: [Int], folder: Folder) -> Set<Int> {
  proved require every at in gone { 0 <= at < suite.entries.size }
  proved require every at, entry in suite.entries {
    gone.has(at) == has_vanished(suite, entry.path)
  }

  claim every at, entry in suite.entries { result.has(at) == belongs_to(suite, folder, entry.path) }

  var own = entries_covering(suite, folder)
  own.extend(gone.filter(at => folder.holds(suite.entries[at].path.text)))
  own
}

fn entries_covering(suite: Suite, folder: Folder) -> Set<Int> {
  claim every at, entry in suite.entries {
    result.has(at) == covers_a_test_in(suite, folder, entry.path)
  }

  var covering = Set<Int>()
  for done, cohort in suite.cohorts {
    invariant every at, entry in suite.entries {
      if covering.has(at) { covers_a_test_in(suite, folder, entry.path) }
    }

    invariant every earlier in suite.cohorts[..done] {
      every test in earlier.tests {
        every at in earlier.entries { covering.has(at) or not folder.holds(test) }
      }
    }

    if cohort.tests.any(test => folder.holds(test)) { covering.extend(cohort.entries) }
  }

  covering
}

// `whole` has the findings on all of the suite.
pub fn narrow(suite: Suite, take whole: Findings, folder: Folder) -> Findings {
  proved require whole.entries == positions_in(suite.entries)
  proved require lists_conflicts_in(whole.conflicts, suite, folders.top)
  proved require every at in whole.vanished { 0 <= at < suite.entries.size }
  proved require every at, entry in suite.entries {
    whole.vanished.has(at) == has_vanished(suite, entry.path)
  }

  proved require every at in whole.redundant { 0 <= at < suite.entries.size }
  proved require every found in whole.never_run { found.is_real(suite) }
  claim if folder.is_top() { result == old whole }
  claim lists_entries_in(result.entries, suite, folder)
  claim lists_conflicts_in(result.conflicts, suite, folder)
  claim every at: Int {
    result.vanished.has(at)
      == ((old whole).vanished.has(at) and belongs_to(suite, folder, suite.entries[at].path))
  }

  claim every at: Int {
    result.redundant.has(at)
      == ((old whole).redundant.has(at) and belongs_to(suite, folder, suite.entries[at].path))
  }

  claim every found in result.never_run { found.is_real(suite) }
  claim every test: Text {
    times_listed(result.never_run, test)
      == if folder.holds(test) { times_listed((old whole).never_run, test) } else { 0 }
  }

  if folder.is_top() { return whole }

  own = entries_in(suite, whole.vanished, folder)
  Findings {
    entries: whole.entries.filter(at => own.has(at)),
    conflicts: conflicts_in(suite, whole.conflicts, own, folder),
    vanished: whole.vanished.filter(at => own.has(at)),
    redundant: whole.redundant.filter(at => own.has(at)),
    never_run: never_run_in(suite, whole.never_run, folder),
  }
}

// A clash is the folder's if its entries are. But ties are searched for again, because the whole
// audit names just one test for each, and that may be outside the folder even if another is inside.
fn conflicts_in(suite: Suite, whole: [Conflict], own: Set<Int>, folder: Folder) -> List<Conflict> {
  proved require lists_conflicts_in(whole, suite, folders.top)
  proved require every at, entry in suite.entries {
    own.has(at) == belongs_to(suite, folder, entry.path)
  }

  claim lists_conflicts_in(result, suite, folder)

  clashing = whole.filter(conflict => conflict.test is none and own.has(conflict.later))
  inner = Suite(suite.entries, tests_in(suite.tests, folder), suite.machines)
  tied = ties.find(inner)
  proof the_own_clashes_are_the_folders(suite, folder, whole, own, clashing)
  proof the_inner_ties_are_the_folders(suite, folder, inner, tied)

  found = conflicts.merged(clashing, tied)
  proof both_kinds_are_the_folders(suite, folder, clashing, tied, found)
  found
}

fn tests_in(tests: Inventory, folder: Folder) -> Inventory {
  proved require every at in 1..tests.size { tests[at - 1] < tests[at] }
  claim every at in 1..result.size { result[at - 1] < result[at] }
  claim every test: Text { result.has(test) == (tests.has(test) and folder.holds(test)) }

  tests.filter(test => folder.holds(test))
}

fn never_run_in(suite: Suite, all: [NeverRun], folder: Folder) -> List<NeverRun> {
  proved require every found in all { found.is_real(suite) }
  claim every found in result { found.is_real(suite) }
  claim every test: Text {
    times_listed(result, test) == if folder.holds(test) { times_listed(all, test) } else { 0 }
  }

  var kept = List<NeverRun>()
  for found in all {
    invariant every earlier in kept { earlier.is_real(suite) }

    tests = found.tests.filter(test => folder.holds(test))
    if tests.size > 0 { kept.push(NeverRun { ..found, tests }) }
  }

  kept
}

// Narrows an audit's findings to one folder.
//
// The whole suite is audited first, since an entry may cover tests elsewhere too. If only the
// folder's tests were looked at, a line that others need could be called vanished or redundant.
import ./audit { Findings }
import ./conflicts { Conflict }
import ./folders { Folder }
import ./never_run { NeverRun }
import ./positions { positions_in, without }
import ./suite { Suite }
import ./vanished

// Returns the positions of the entries that cover a test in the folder, and of the vanished ones
// whose paths are in it.
pub fn entries_in(suite: Suite, folder: Folder) -> List<Int> {
  if folder.is_top() { return positions_in(suite.entries) }

  cohorts = suite.cohorts.filter(cohort => cohort.tests.any(test => folder.holds(test)))
  covering = Set.of(cohorts.flat_map(cohort => cohort.entries))
  gone = Set.of(vanished.find(suite))
  positions_in(suite.entries)
    .filter(at => covering.has(at) or (gone.has(at) and folder.holds(suite.entries[at].path.text)))
}

// `whole` has the findings on all of the suite.
pub fn narrow(suite: Suite, take whole: Findings, folder: Folder) -> Findings {
  if folder.is_top() { return whole }

  own = Set.of(entries_in(suite, folder))
  Findings {
    conflicts: conflicts_in(suite, folder),
    vanished: whole.vanished.filter(at => own.has(at)),
    redundant: whole.redundant.filter(at => own.has(at)),
    never_run: never_run_in(whole.never_run, folder),
  }
}

// These are searched for again, because the whole audit names just one test for each pair of paths,
// and that may be outside the folder even though they conflict inside it too.
fn conflicts_in(suite: Suite, folder: Folder) -> List<Conflict> {
  inner = Suite(suite.entries, suite.tests.filter(test => folder.holds(test)), suite.machines)
  conflicts.find(inner, without(positions_in(inner.entries), vanished.find(inner)))
}

fn never_run_in(all: [NeverRun], folder: Folder) -> List<NeverRun> {
  var kept = List<NeverRun>()
  for found in all {
    tests = found.tests.filter(test => folder.holds(test))
    if tests.size > 0 { kept.push(NeverRun { ..found, tests }) }
  }

  kept
}

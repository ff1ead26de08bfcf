// Takes a suite all the way to its report: audits it, narrows the findings and has them worded. The
// claims here say what a report's lines mean.
import ./audit
import ./conflicts
import ./folders { Folder }
import ./narrowing { are_in_conflict_in, belongs_to, lists_entries_in }
import ./never_run { is_disabled_by_accident, is_skipped_deliberately, never_runs, times_listed }
import ./precedence { dispute }
import ./reasons
import ./redundancy { adds_no_conflict, is_harmless }
import ./report { Report, has_note, times_noted }
import ./suite { Suite }
import ./vanished { has_vanished }

pub fn report_on(suite: Suite, all_skips: Bool = false, folder: Folder = folders.top) -> Report {
  claim result.folder == folder and lists_entries_in(result.entries, suite, folder)
  claim every note in result.notes {
    any entry in suite.entries { entry.line == note.line }
  }

  // The lines that are called redundant can be deleted by their numbers, all or some.
  claim every removed: List<Int> {
    if every at in removed {
      0 <= at < suite.entries.size and has_note(result.notes, :redundant, suite.entries[at].line)
    } {
      is_harmless(suite, removed) and adds_no_conflict(suite, removed)
    }
  }

  claim every entry in suite.entries {
    has_note(result.notes, :vanished, entry.line)
      == (has_vanished(suite, entry.path) and folder.holds(entry.path.text))
  }

  // The folder's redundant lines are those of the whole audit.
  claim every at, entry in suite.entries {
    has_note(result.notes, :redundant, entry.line)
      == (audit.run(suite).redundant.has(at) and belongs_to(suite, folder, entry.path))
  }

  claim every later, entry in suite.entries {
    has_note(result.notes, :conflict, entry.line)
      == any earlier in 0..later { are_in_conflict_in(suite, folder, earlier, later) }
  }

  // No test in the folder is left with two expectations on a machine without a word about it.
  claim every test in suite.tests {
    every machine in 0..suite.machines.size {
      every later, entry in suite.entries {
        every earlier in 0..later {
          if folder.holds(test) and dispute(suite, [], earlier, later, test, machine) {
            has_note(result.notes, :conflict, entry.line)
          }
        }
      }
    }
  } by {
    narrowing.a_dispute_is_a_conflict_in(suite, folder, earlier, later, test, machine)
  }

  // Each of the folder's tests that separate skips have disabled is shown once, and no other is.
  claim every test: Text {
    times_noted(result.notes, :never_run, test)
      == Int(suite.tests.has(test) and folder.holds(test) and is_disabled_by_accident(suite, test))
  }

  claim every test: Text {
    times_noted(result.notes, :skipped, test) == Int(
      all_skips
        and suite.tests.has(test)
        and folder.holds(test)
        and never_runs(suite, test)
        and is_skipped_deliberately(suite, test)
    )
  }

  claim if folder.is_top() { report.is_clean(result.notes) == audit.is_sound(suite) }
  claim report.is_clean(result.notes)
    == ((every at, entry in suite.entries {
      not belongs_to(suite, folder, entry.path)
        or (not has_vanished(suite, entry.path)
          and not audit.run(suite).redundant.has(at)
          and every earlier in 0..at { not are_in_conflict_in(suite, folder, earlier, at) })
    })
      and every test in suite.tests {
        not (folder.holds(test) and is_disabled_by_accident(suite, test))
      })

  whole = audit.run(suite)
  proof conflicts.are_all_in_conflict(suite, whole.conflicts)
  prove every test: Text {
    times_listed(whole.never_run, test) == Int(suite.tests.has(test) and never_runs(suite, test))
  }

  // A reason mustn't cite a redundant line, even another folder's, so it's found before narrowing.
  explained = reasons.explain(suite, whole.redundant)
  findings = narrowing.narrow(suite, whole, folder)
  proof narrowing.only_accidents_in_the_folder_count(suite, folder, findings.never_run)
  proof narrowing.the_later_lines_are_those_in_conflict(suite, folder, findings.conflicts)
  prove if findings.vanished.size > 0 {
    at = findings.vanished[0]
    findings.vanished.has(at)
      and belongs_to(suite, folder, suite.entries[at].path)
      and has_vanished(suite, suite.entries[at].path)
  }

  prove if findings.redundant.size > 0 {
    at = findings.redundant[0]
    findings.redundant.has(at)
      and belongs_to(suite, folder, suite.entries[at].path)
      and audit.run(suite).redundant.has(at)
  }

  prove if findings.conflicts.size > 0 { findings.conflicts.has(findings.conflicts[0]) }
  notes = report.notes_on(suite, findings, explained, all_skips)
  Report { folder, entries: findings.entries, notes }
}

// Words the findings, one to a line, in the FILE:LINE: form that editors follow.
import ./audit { Findings }
import ./conflicts { Conflict }
import ./never_run { NeverRun }
import ./reasons { Reason }
import ./suite { Suite }

// `file` is the name of the expectations file. The last line is a summary.
pub fn lines(file: Str, suite: Suite, findings: Findings, all_skips: Bool = false) -> List<Text> {
  var notes = List<Text>()
  for conflict in findings.conflicts { notes.push(conflict_note(suite, conflict)) }
  for at in findings.vanished { notes.push(vanished_note(suite, at)) }
  for at, reason in reasons.explain(suite, findings.redundant) {
    notes.push(redundant_note(suite, at, reason))
  }

  for found in findings.never_run {
    if all_skips or not found.is_deliberate { notes.append(never_run_notes(suite, found)) }
  }

  notes.map(note => "{file}:{note}") + [summary(suite, findings)]
}

fn conflict_note(suite: Suite, conflict: Conflict) -> Text {
  earlier = suite.entries[conflict.earlier]
  later = suite.entries[conflict.later]
  machine = suite.machines[conflict.machines[0]]
  others = conflict.machines.size - 1
  var note = "{later.line}: conflict: {shown_path(later.path)} is {later.expectation} here"
  note.add(" but {earlier.expectation} on line {earlier.line},")
  note.add(" and both match {machine.name} ({machine.configuration.join(" ")})")
  if others > 0 {
    note.add(" and {others.with_noun("other machine", "other machines")}")
  }

  note
}

fn vanished_note(suite: Suite, at: Int) -> Text {
  entry = suite.entries[at]
  "{entry.line}: vanished: no test is at or under {shown_path(entry.path)}"
}

fn redundant_note(suite: Suite, at: Int, reason: Reason) -> Text {
  var causes = List<Text>()
  if reason.repeats_default { causes.push("repeats the default") }
  if reason.repeats.size > 0 {
    causes.push("repeats {short_line_list(suite, reason.repeats)}")
  }

  if reason.overridden_by.size > 0 {
    causes.push("is overridden by {short_line_list(suite, reason.overridden_by)}")
  }

  why = if causes.is_empty() { "matches no machine" } else { causes.join(", and elsewhere ") }
  entry = suite.entries[at]
  "{entry.line}: redundant: {shown_path(entry.path)} {entry.expectation} {why}"
}

fn never_run_notes(suite: Suite, found: NeverRun) -> List<Text> {
  last = found.skips.last() else panic("a fleet has a machine, and some entry skips the test on it")
  kind = if found.is_deliberate { "skipped" } else { "never run" }
  skips = line_list(suite, found.skips)
  found.tests.map(
    test => "{suite.entries[last].line}: {kind}: {test} is skipped on every machine, by {skips}"
  )
}

// A folder's entry may be overridden by thousands of lines.
fn short_line_list(suite: Suite, positions: Set<Int>) -> Text {
  shown = 5
  if positions.size <= shown { return line_list(suite, positions.keys()) }
  numbers = positions.keys().sorted().first_items(shown).map(at => "{suite.entries[at].line}")
  "lines {numbers.join(", ")} and {(positions.size - shown).with_commas()} more"
}

// For example, "line 4" or "lines 4, 7 and 9".
fn line_list(suite: Suite, positions: [Int]) -> Text {
  numbers = positions.sorted().map(at => "{suite.entries[at].line}")
  if numbers is [only] { return "line {only}" }
  "lines {numbers[..numbers.size - 1].join(", ")} and {numbers[numbers.size - 1]}"
}

fn summary(suite: Suite, findings: Findings) -> Text {
  entries = suite.entries.size.with_noun("entry", "entries")
  tests = suite.tests.size.with_noun("test", "tests")
  machines = suite.machines.size.with_noun("machine", "machines")
  disabled = findings.never_run.sum(found => if found.is_deliberate { 0 } else { found.tests.size })
  counts = [
    findings.conflicts.size.with_noun("conflict", "conflicts"),
    "{findings.vanished.size.with_commas()} vanished",
    "{findings.redundant.size.with_commas()} redundant",
    "{disabled.with_commas()} never run",
  ]
  verdict = if findings.is_clean() { "no problems" } else { counts.join(", ") }
  "Checked {entries}, {tests} and {machines}: {verdict}."
}

fn shown_path(path: Str) -> Str {
  if path.is_empty() { "*" } else { path }
}

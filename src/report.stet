// Words the findings, one to a line, in the FILE:LINE: form that editors follow.
import ./audit
import ./conflicts { Conflict }
import ./never_run { NeverRun }
import ./reasons { Reason }
import ./suite { Suite }

pub table Kind | label: Str  | is_problem: Bool {
  conflict     | "conflict"  | true
  vanished     | "vanished"  | true
  redundant    | "redundant" | true
  never_run    | "never run" | true
  skipped      | "skipped"   | false
}

// One line of the report. `line` is a line of the expectations file, and `path` is that entry's, or
// else that of a test that no machine runs.
pub data Note { line: Int, kind: Kind, path: Text, detail: Text = "" }

// Audits the suite, and returns what there is to say about it.
pub fn notes_on(suite: Suite, all_skips: Bool = false) -> List<Note> {
  findings = audit.run(suite)
  findings.conflicts.map(conflict => conflict_note(suite, conflict))
    + findings.vanished.map(at => vanished_note(suite, at))
    + redundant_notes(suite, findings.redundant)
    + skip_notes(suite, findings.never_run, all_skips)
}

pub fn is_clean(notes: [Note]) -> Bool { notes.all(note => not note.kind.is_problem) }

// `file` is the name of the expectations file. The last line is a summary.
pub fn lines(file: Str, suite: Suite, notes: [Note]) -> List<Text> {
  notes.map(note => "{file}:{note.line}: {note.kind.label}: {note.message()}")
    + [summary(suite, notes)]
}

fn Note.message(self) -> Text {
  path = if @path.is_empty() { "*" } else { @path[..] }
  if @kind is :vanished { "no test is at or under {path}" } else { "{path} {@detail}" }
}

fn conflict_note(suite: Suite, conflict: Conflict) -> Note {
  earlier = suite.entries[conflict.earlier]
  later = suite.entries[conflict.later]
  machine = suite.machines[conflict.machines[0]]
  others = conflict.machines.size - 1
  var detail = "is {later.expectation} here but {earlier.expectation} on line {earlier.line},"
  detail.add(" and both match {machine.name} ({machine.configuration.join(" ")})")
  if others > 0 {
    detail.add(" and {others.with_noun("other machine", "other machines")}")
  }

  Note { line: later.line, kind: :conflict, path: later.path, detail }
}

fn vanished_note(suite: Suite, at: Int) -> Note {
  entry = suite.entries[at]
  Note { line: entry.line, kind: :vanished, path: entry.path }
}

fn redundant_notes(suite: Suite, redundant: [Int]) -> List<Note> {
  explained = reasons.explain(suite, redundant)
  redundant.map(at => redundant_note(suite, at, explained[at]))
}

fn redundant_note(suite: Suite, at: Int, reason: Reason) -> Note {
  var causes = List<Text>()
  if reason.repeats_default { causes.push("repeats the default") }
  if reason.repeats.size > 0 {
    causes.push("repeats {short_line_list(suite, reason.repeats)}")
  }

  if reason.overridden_by.size > 0 {
    causes.push("is overridden by {short_line_list(suite, reason.overridden_by)}")
  }

  why = if causes.is_empty() { "matches no machine" } else { causes.join(", and elsewhere ") }
  entry = suite.entries[at]
  Note { line: entry.line, kind: :redundant, path: entry.path, detail: "{entry.expectation} {why}" }
}

fn skip_notes(suite: Suite, never_run: [NeverRun], all_skips: Bool) -> List<Note> {
  var notes = List<Note>()
  for found in never_run {
    if all_skips or not found.is_deliberate { notes.append(never_run_notes(suite, found)) }
  }

  notes
}

fn never_run_notes(suite: Suite, found: NeverRun) -> List<Note> {
  last = found.skips.last() else panic("a fleet has a machine, and some entry skips the test on it")
  kind: Kind = if found.is_deliberate { :skipped } else { :never_run }
  detail = "is skipped on every machine, by {line_list(suite, found.skips)}"
  found.tests.map(test => Note { line: suite.entries[last].line, kind, path: test, detail })
}

// A folder's entry may be overridden by thousands of lines.
fn short_line_list(suite: Suite, positions: Set<Int>) -> Text {
  shown = 5
  if positions.size <= shown { return line_list(suite, positions.keys()) }
  numbers = positions.keys().sorted().first_items(shown).map(at => "{suite.entries[at].line}")
  "lines {numbers.join(", ")} and {(positions.size - shown).with_commas()} more"
}

// For example, "line 4" or "lines 4, 7 and 9".
fn line_list(suite: Suite, positions: [Int]) -> Text {
  numbers = positions.sorted().map(at => "{suite.entries[at].line}")
  if numbers is [only] { return "line {only}" }
  "lines {numbers[..numbers.size - 1].join(", ")} and {numbers[numbers.size - 1]}"
}

fn summary(suite: Suite, notes: [Note]) -> Text {
  entries = suite.entries.size.with_noun("entry", "entries")
  tests = suite.tests.size.with_noun("test", "tests")
  machines = suite.machines.size.with_noun("machine", "machines")
  counts = [
    count_of(notes, :conflict).with_noun("conflict", "conflicts"),
    "{count_of(notes, :vanished).with_commas()} vanished",
    "{count_of(notes, :redundant).with_commas()} redundant",
    "{count_of(notes, :never_run).with_commas()} never run",
  ]
  verdict = if is_clean(notes) { "no problems" } else { counts.join(", ") }
  "Checked {entries}, {tests} and {machines}: {verdict}."
}

fn count_of(notes: [Note], kind: Kind) -> Int { notes.count(note => note.kind == kind) }

// Words the findings, one to a line, in the FILE:LINE: form that editors follow.
import ./audit { Findings }
import ./conflicts { Conflict }
import ./folders { Folder }
import ./never_run { NeverRun, is_skipped_deliberately, times_listed }
import ./reasons { Reason }
import ./suite { Suite }
import ./vanished

pub table Kind | label: Str  | is_problem: Bool {
  conflict     | "conflict"  | true
  vanished     | "vanished"  | true
  redundant    | "redundant" | true
  never_run    | "never run" | true
  skipped      | "skipped"   | false
}

// One line of the report. `line` is a line of the expectations file, and `path` is that entry's, or
// else that of a test that no machine runs.
pub data Note { line: Int, kind: Kind, path: Text, detail: Text = "" }

// All that there is to say about a folder. `entries` has the positions of the folder's.
pub data Report { folder: Folder, entries: List<Int>, notes: List<Note> }

pub spec fn has_note(notes: [Note], kind: Kind, line: Int) -> Bool {
  any note in notes { note.kind == kind and note.line == line }
}

pub spec fn times_noted(notes: [Note], kind: Kind, test: Text) -> Int {
  notes.count(note => note.kind == kind and note.path == test)
}

// Returns a note for each finding. `explained` has the reason for each redundant entry.
pub fn notes_on(
  suite: Suite,
  findings: Findings,
  explained: Map<Int, Reason>,
  all_skips: Bool,
) -> List<Note> {
  proved require every found in findings.never_run { found.is_real(suite) }
  claim every note in result {
    any entry in suite.entries { entry.line == note.line }
  }

  claim notes_entries(result, suite, findings)
  claim notes_skips(result, suite, findings.never_run, all_skips)
  claim is_clean(result) == findings.is_clean()

  on_entries = entry_notes(suite, findings, explained)
  on_tests = skip_notes(suite, findings.never_run, all_skips)

  prove every test: Text {
    times_noted(on_entries, :never_run, test) == 0 and times_noted(on_entries, :skipped, test) == 0
  }

  on_entries + on_tests
}

pub spec fn notes_entries(notes: [Note], suite: Suite, findings: Findings) -> Bool {
  every at, entry in suite.entries {
    has_note(notes, :vanished, entry.line) == findings.vanished.has(at)
      and has_note(notes, :redundant, entry.line) == findings.redundant.has(at)
      and has_note(notes, :conflict, entry.line)
        == any conflict in findings.conflicts { conflict.later == at }
  }
}

fn entry_notes(suite: Suite, findings: Findings, explained: Map<Int, Reason>) -> List<Note> {
  claim every note in result {
    note.kind is :conflict | :vanished | :redundant
      and any entry in suite.entries { entry.line == note.line }
  }

  claim result.size == findings.conflicts.size + findings.vanished.size + findings.redundant.size
  claim notes_entries(result, suite, findings)

  variants = vanished.first_variants(suite, findings.vanished)
  findings.conflicts.map(conflict => conflict_note(suite, conflict))
    + findings.vanished.map(at => vanished_note(suite, at, variants))
    + findings.redundant.map(at => redundant_note(suite, at, explained[at]))
}

pub fn is_clean(notes: [Note]) -> Bool { notes.all(note => not note.kind.is_problem) }

// `file` is the name of the expectations file. The last line is a summary.
pub fn Report.lines(self, file: Str, suite: Suite) -> List<Text> {
  @notes.map(note => "{file}:{note.line}: {note.kind.label}: {note.message()}") + [@summary(suite)]
}

fn Note.message(self) -> Text {
  if @kind is :vanished { @detail } else { "{@path} {@detail}" }
}

fn conflict_note(suite: Suite, conflict: Conflict) -> Note {
  claim 0 <= conflict.later < suite.entries.size
    and result.kind == :conflict
    and result.line == suite.entries[conflict.later].line

  earlier = suite.entries[conflict.earlier]
  later = suite.entries[conflict.later]
  machine = suite.machines[conflict.machines[0]]
  others = conflict.machines.size - 1
  (rival, overlap) = match conflict.test {
    some(test) => ("{earlier.path} is {earlier.expectation}", "decide {test} on")
    none => ("{earlier.expectation}", "match")
  }

  var detail = "is {later.expectation} here but {rival} on line {earlier.line},"
  detail.add(" and both {overlap} {machine.name} ({machine.configuration.join(" ")})")
  if others > 0 {
    detail.add(" and {others.with_noun("other machine", "other machines")}")
  }

  Note { line: later.line, kind: :conflict, path: "{later.path}", detail }
}

fn vanished_note(suite: Suite, at: Int, variants: Map<Int, Text>) -> Note {
  entry = suite.entries[at]
  hint = variants.get(at).map(test => ", but it has variants, such as {test}") else ""
  verb = if entry.path.pattern is none { "is at or under" } else { "matches" }
  detail = "no test {verb} {entry.path}{hint}"
  Note { line: entry.line, kind: :vanished, path: "{entry.path}", detail }
}

fn redundant_note(suite: Suite, at: Int, reason: Reason) -> Note {
  claim 0 <= at < suite.entries.size
    and result.kind == :redundant
    and result.line == suite.entries[at].line

  var causes = List<Text>()
  if reason.repeats_default { causes.push("repeats the default") }
  if reason.repeats.size > 0 {
    causes.push("repeats {short_line_list(suite, reason.repeats)}")
  }

  if reason.overridden_by.size > 0 {
    causes.push("is overridden by {short_line_list(suite, reason.overridden_by)}")
  }

  why = if causes.is_empty() { "matches no machine" } else { causes.join(", and elsewhere ") }
  entry = suite.entries[at]
  Note {
    line: entry.line,
    kind: :redundant,
    path: "{entry.path}",
    detail: "{entry.expectation} {why}",
  }
}

fn skip_notes(suite: Suite, never_run: [NeverRun], all_skips: Bool) -> List<Note> {
  proved require every found in never_run { found.is_real(suite) }
  claim every note in result {
    note.kind is :never_run | :skipped and any entry in suite.entries { entry.line == note.line }
  }

  claim is_clean(result) == every found in never_run { found.is_deliberate }
  claim notes_skips(result, suite, never_run, all_skips)

  var notes = List<Note>()
  for done, found in never_run {
    invariant every note in notes {
      note.kind is :never_run | :skipped and any entry in suite.entries { entry.line == note.line }
    }

    invariant (every note in notes { note.kind == :skipped })
      == every earlier in never_run[..done] { earlier.is_deliberate }
    invariant notes_skips(notes, suite, never_run[..done], all_skips)

    if all_skips or not found.is_deliberate { notes.append(never_run_notes(suite, found)) }
  }

  notes
}

pub spec fn notes_skips(
  notes: [Note],
  suite: Suite,
  never_run: [NeverRun],
  all_skips: Bool,
) -> Bool {
  every test: Text {
    is_deliberate = is_skipped_deliberately(suite, test)
    times = times_listed(never_run, test)
    times_noted(notes, :never_run, test) == (if is_deliberate { 0 } else { times })
      and times_noted(notes, :skipped, test)
        == (if is_deliberate and all_skips { times } else { 0 })
  }
}

fn never_run_notes(suite: Suite, found: NeverRun) -> List<Note> {
  claim result.size == found.tests.size
  claim every note in result {
    note.kind == (if found.is_deliberate { Kind.skipped } else { :never_run })
      and any entry in suite.entries { entry.line == note.line }
  }

  claim every test: Text {
    times_noted(result, :never_run, test)
      == if found.is_deliberate { 0 } else { found.tests.count_of(test) }
  }

  claim every test: Text {
    times_noted(result, :skipped, test)
      == if found.is_deliberate { found.tests.count_of(test) } else { 0 }
  }

  last = found.skips.last() else panic("a fleet has a machine, and some entry skips the test on it")
  kind: Kind = if found.is_deliberate { :skipped } else { :never_run }
  detail = "is skipped on every machine, by {line_list(suite, found.skips)}"
  found.tests.map(test => Note { line: suite.entries[last].line, kind, path: test, detail })
}

// A folder's entry may be overridden by thousands of lines.
fn short_line_list(suite: Suite, positions: Set<Int>) -> Text {
  shown = 5
  if positions.size <= shown { return line_list(suite, positions.keys()) }
  numbers = positions.keys().sorted().first_items(shown).map(at => "{suite.entries[at].line}")
  "lines {numbers.join(", ")} and {(positions.size - shown).with_commas()} more"
}

// For example, "line 4" or "lines 4, 7 and 9".
fn line_list(suite: Suite, positions: [Int]) -> Text {
  numbers = positions.sorted().map(at => "{suite.entries[at].line}")
  if numbers is [only] { return "line {only}" }
  "lines {numbers[..numbers.size - 1].join(", ")} and {numbers[numbers.size - 1]}"
}

fn Report.summary(self, suite: Suite) -> Text {
  entries = @entries.size.with_noun("entry", "entries")
  tests = suite.tests.count(test => @folder.holds(test)).with_noun("test", "tests")
  machines = suite.machines.size.with_noun("machine", "machines")
  counts = [
    count_of(@notes, :conflict).with_noun("conflict", "conflicts"),
    "{count_of(@notes, :vanished).with_commas()} vanished",
    "{count_of(@notes, :redundant).with_commas()} redundant",
    "{count_of(@notes, :never_run).with_commas()} never run",
  ]
  verdict = if is_clean(@notes) { "no problems" } else { counts.join(", ") }
  place = if @folder.is_top() { "" } else { " in {@folder.prefix.trim_suffix("/")}" }
  "Checked {entries}, {tests} and {machines}{place}: {verdict}."
}

fn count_of(notes: [Note], kind: Kind) -> Int { notes.count(note => note.kind == kind) }

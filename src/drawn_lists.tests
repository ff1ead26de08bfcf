// Generated expectations files, as a person might write them, and a slow model of what they mean.
// The model is written from README.md and calls none of the program's code.
import ./drawn_fleets { DrawnFleet, Picks }

pub const tests: List<Text> = [
  "f/g/a", "f/g/a?v=1/2", "f/g/b#2", "f/gh", "top", "u/g/a?v=2", "u/g/b",
]

const own = 9

// These are worked out by hand. `rank` is the number of characters that count, or `own` for a
// test's own entry, and `tests` has the positions of those that the path covers.
pub table Place  | written: Str  | shown: Str    | rank: Int | tests: Str {
  root           | "*"           | "*"           | 0         | "0123456"
  outer          | "f"           | "f"           | 2         | "0123"
  inner          | "f/g/"        | "f/g"         | 4         | "012"
  inner_again    | "./f/g/*"     | "f/g"         | 4         | "012"
  first          | "f/g/a"       | "f/g/a"       | own       | "0"
  variant        | "f/g/a?v=1/2" | "f/g/a?v=1/2" | own       | "1"
  second         | "f/g/b#2"     | "f/g/b#2"     | own       | "2"
  gone           | "f/g/a?v=1"   | "f/g/a?v=1"   | own       | ""
  like_outer     | "*g/"         | "*g/*"        | 2         | "01256"
  like_outer_too | "./f*2"       | "f*2"         | 2         | "12"
  like_inner     | "*a?v=*"      | "*a?v=*"      | 4         | "15"
  like_first     | "f/g/a*"      | "f/g/a*"      | 5         | "01"
  unmatched      | "*/g"         | "*/g"         | 2         | ""
  other          | "u/"          | "u"           | 2         | "56"
  across         | "*/*2"        | "*/*2"        | 2         | "125"
}

// What --only may be given. `tests` has the positions of those in the folder.
pub table Only | written: Str | shown: Str | tests: Str {
  top          | "*"          | ""         | "0123456"
  outer        | "f"          | " in f"    | "0123"
  inner        | "./f/g/*"    | " in f/g"  | "012"
  other        | "u/"         | " in u"    | "56"
}

pub fn Only.has_test(self, test: Int) -> Bool { @tests.contains("{test}") }

// Whether it's one of the folder's entries. Of the paths that have vanished, `gone` is in f/g.
pub fn Only.has_entry(self, place: Place) -> Bool {
  self == :top
    or place.tests.char_list().any(test => @tests.contains("{test}"))
    or (place == :gone and self is :outer | :inner)
}

pub table Verdict | written: Str    | shown: Str {
  skip            | "Skip"          | "[ Skip ]"
  pass            | "Pass"          | "[ Pass ]"
  flaky           | "Pass Failure"  | "[ Pass Failure ]"
  flaky_again     | "Failure Pass"  | "[ Pass Failure ]"
  given_up        | "Crash WontFix" | "[ Skip ]"
  slow            | "Slow"          | "[ Pass Slow ]"
}

// What's written around an entry, and between its words.
pub table Style | before: Str             | gap: Str | after: Str {
  plain         | ""                      | " "      | ""
  with_bugs     | "crbug.com/1 Bug(ann) " | " "      | " # was [ Crash ]"
  with_tabs     | "\t"                    | "\t"     | " \r"
}

pub table Filler | text: Str {
  empty          | ""
  spaces         | " \t\r"
  comment        | "# Known failures"
  old_entry      | "  #top [ Crash ]"
}

// An entry, and the lines above it that say nothing.
pub data DrawnEntry {
  above: Fillers,
  condition: Picks,
  place: Place,
  verdict: Verdict,
  style: Style,
}

pub type Fillers = List<Filler> where it.size <= 2
pub type DrawnEntries = List<DrawnEntry> where it.size <= 7

pub data Line {
  number: Int,
  has_condition: Bool,
  machines: List<Int>,
  place: Place,
  verdict: Verdict,
}

pub data Listing { text: List<Text>, entries: List<Line>, machine_count: Int }

pub fn listing(fleet: DrawnFleet, drawn: [DrawnEntry]) -> Listing {
  var text = List<Text>(), entries = List<Line>()
  for entry in drawn {
    for filler in entry.above { text.push(filler.text) }

    names = fleet.condition(entry.condition)
    condition = if names.is_empty() { "" } else { "[ {names.map(name => name.text).join(" ")} ] " }
    words = "{condition}{entry.place.written} [ {entry.verdict.written} ]"
    text.push("{entry.style.before}{words.replace(" ", entry.style.gap)}{entry.style.after}")
    entries.push(Line {
      number: text.size,
      has_condition: not names.is_empty(),
      machines: fleet.matching(names),
      place: entry.place,
      verdict: entry.verdict,
    })
  }

  Listing { text, entries, machine_count: fleet.machines.size }
}

// Deletes lines from the file, whatever is on them, as an editor would.
pub fn Listing.without(self, numbers: [Int]) -> Listing {
  var text = List<Text>()
  for at, line in @text {
    if not numbers.has(at + 1) { text.push(line) }
  }

  entries = @entries
    .filter(line => not numbers.has(line.number))
    .map(line => Line { ..line, number: line.number - numbers.count(gone => gone < line.number) })
  Listing { text, entries, machine_count: @machine_count }
}

pub fn Listing.deciding(self, test: Int, machine: Int) -> List<Line> {
  applying =
    @entries.filter(line => line.place.tests.contains("{test}") and line.machines.has(machine))
  applying.filter(line => applying.all(other => other.place.rank <= line.place.rank))
}

fn Listing.verdicts(self, test: Int, machine: Int) -> Set<Text> {
  found = @deciding(test, machine).map(line => "{line.verdict.shown}")
  if found.is_empty() { Set<Text>.of(["[ Pass ]"]) } else { Set.of(found) }
}

// What's expected of every test on every machine.
pub fn Listing.meaning(self) -> List<Set<Text>> {
  List.filled_by(
    tests.size * @machine_count,
    cell => @verdicts(cell % tests.size, cell / tests.size),
  )
}

pub fn Listing.is_disabled(self, test: Int) -> Bool {
  every machine in 0..@machine_count { @verdicts(test, machine) == Set<Text>.of(["[ Skip ]"]) }
}

// Whether it would stay disabled without the skips that have a condition.
pub fn Listing.is_deliberate(self, test: Int) -> Bool {
  entries = @entries.filter(line => not line.has_condition or line.verdict.shown != "[ Skip ]")
  Listing { text: [], entries, machine_count: @machine_count }.is_disabled(test)
}

// The tests that would be reported as never run.
pub fn Listing.never_run(self) -> Set<Int> {
  all = List.filled_by(tests.size, test => test)
  Set.of(all.filter(test => @is_disabled(test) and not @is_deliberate(test)))
}

// Where two entries contradict each other. `test` is none if they have the same path.
pub data Clash { test: Int?, machines: List<Int> }

pub fn Listing.clash(self, line: Line, other: Line, only: Only = :top) -> Clash? {
  if not only.has_entry(line.place) or not only.has_entry(other.place) { return none }
  if line.place.tests == "" or line.verdict.shown == other.verdict.shown { return none }
  shared_machines = line.machines.filter(machine => other.machines.has(machine))
  if shared_machines.is_empty() { return none }
  if line.place.shown == other.place.shown {
    return Clash { test: none, machines: shared_machines }
  }

  for test in 0..tests.size {
    if not only.has_test(test) { continue }
    machines =
      shared_machines.filter(machine => [line, other].all(one => @deciding(test, machine).has(one)))
    if machines.size > 0 { return Clash { test, machines } }
  }

  none
}

// Every conflict, without the line numbers that a deletion would change.
pub fn Listing.clashes(self) -> List<(Place, Place, Clash)> {
  @entries.flat_map(
    line => @entries.filter_map(other => (line.place, other.place, try @clash(line, other)))
  )
}

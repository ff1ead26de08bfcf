// Generated expectations files, as a person might write them, and a slow model of what they mean.
// The model is written from README.md and calls none of the program's code.
import ./drawn_fleets { DrawnFleet, Picks }

pub const tests: List<Text> = ["f/g/a", "f/g/a?v=1/2", "f/g/b#2", "f/gh", "top"]

// `tests` has the positions of those that the path covers, worked out by hand.
pub table Place | written: Str  | shown: Str    | depth: Int | tests: Str {
  root          | "*"           | "*"           | 0          | "01234"
  outer         | "f"           | "f"           | 1          | "0123"
  inner         | "f/g/"        | "f/g"         | 2          | "012"
  inner_again   | "./f/g/*"     | "f/g"         | 2          | "012"
  first         | "f/g/a"       | "f/g/a"       | 3          | "0"
  variant       | "f/g/a?v=1/2" | "f/g/a?v=1/2" | 3          | "1"
  second        | "f/g/b#2"     | "f/g/b#2"     | 3          | "2"
  gone          | "f/g/a?v=1"   | "f/g/a?v=1"   | 3          | ""
}

pub table Verdict | written: Str    | shown: Str {
  skip            | "Skip"          | "[ Skip ]"
  pass            | "Pass"          | "[ Pass ]"
  flaky           | "Pass Failure"  | "[ Pass Failure ]"
  flaky_again     | "Failure Pass"  | "[ Pass Failure ]"
  given_up        | "Crash WontFix" | "[ Skip ]"
  slow            | "Slow"          | "[ Pass Slow ]"
}

// What's written around an entry, and between its words.
pub table Style | before: Str             | gap: Str | after: Str {
  plain         | ""                      | " "      | ""
  with_bugs     | "crbug.com/1 Bug(ann) " | " "      | " # was [ Crash ]"
  with_tabs     | "\t"                    | "\t"     | " \r"
}

pub table Filler | text: Str {
  empty          | ""
  spaces         | " \t\r"
  comment        | "# Known failures"
  old_entry      | "  #top [ Crash ]"
}

// An entry, and the lines above it that say nothing.
pub data DrawnEntry {
  above: Fillers,
  condition: Picks,
  place: Place,
  verdict: Verdict,
  style: Style,
}

pub type Fillers = List<Filler> where it.size <= 2
pub type DrawnEntries = List<DrawnEntry> where it.size <= 7

pub data Line {
  number: Int,
  has_condition: Bool,
  machines: List<Int>,
  place: Place,
  verdict: Verdict,
}

pub data Listing { text: List<Text>, entries: List<Line>, machine_count: Int }

pub fn listing(fleet: DrawnFleet, drawn: [DrawnEntry]) -> Listing {
  var text = List<Text>(), entries = List<Line>()
  for entry in drawn {
    for filler in entry.above { text.push(filler.text) }

    names = fleet.condition(entry.condition)
    condition = if names.is_empty() { "" } else { "[ {names.map(name => name.text).join(" ")} ] " }
    words = "{condition}{entry.place.written} [ {entry.verdict.written} ]"
    text.push("{entry.style.before}{words.replace(" ", entry.style.gap)}{entry.style.after}")
    entries.push(Line {
      number: text.size,
      has_condition: not names.is_empty(),
      machines: fleet.matching(names),
      place: entry.place,
      verdict: entry.verdict,
    })
  }

  Listing { text, entries, machine_count: fleet.machines.size }
}

// Deletes lines from the file, whatever is on them, as an editor would.
pub fn Listing.without(self, numbers: [Int]) -> Listing {
  var text = List<Text>()
  for at, line in @text {
    if not numbers.has(at + 1) { text.push(line) }
  }

  entries = @entries
    .filter(line => not numbers.has(line.number))
    .map(line => Line { ..line, number: line.number - numbers.count(gone => gone < line.number) })
  Listing { text, entries, machine_count: @machine_count }
}

pub fn Listing.deciding(self, test: Int, machine: Int) -> List<Line> {
  applying =
    @entries.filter(line => line.place.tests.contains("{test}") and line.machines.has(machine))
  applying.filter(line => applying.all(other => other.place.depth <= line.place.depth))
}

fn Listing.verdicts(self, test: Int, machine: Int) -> Set<Text> {
  found = @deciding(test, machine).map(line => "{line.verdict.shown}")
  if found.is_empty() { Set<Text>.of(["[ Pass ]"]) } else { Set.of(found) }
}

// What's expected of every test on every machine.
pub fn Listing.meaning(self) -> List<Set<Text>> {
  List.filled_by(
    tests.size * @machine_count,
    cell => @verdicts(cell % tests.size, cell / tests.size),
  )
}

pub fn Listing.is_disabled(self, test: Int) -> Bool {
  every machine in 0..@machine_count { @verdicts(test, machine) == Set<Text>.of(["[ Skip ]"]) }
}

// Whether it would stay disabled without the skips that have a condition.
pub fn Listing.is_deliberate(self, test: Int) -> Bool {
  entries = @entries.filter(line => not line.has_condition or line.verdict.shown != "[ Skip ]")
  Listing { text: [], entries, machine_count: @machine_count }.is_disabled(test)
}

// The tests that would be reported as never run.
pub fn Listing.never_run(self) -> Set<Int> {
  all = List.filled_by(tests.size, test => test)
  Set.of(all.filter(test => @is_disabled(test) and not @is_deliberate(test)))
}

// The machines on which two entries contradict each other.
pub fn Line.clashes_with(self, other: Line) -> List<Int> {
  if @place.shown != other.place.shown or @place == :gone or @verdict.shown == other.verdict.shown {
    return []
  }

  @machines.filter(machine => other.machines.has(machine))
}

// Compares what the command prints for generated files with a slow model of the report. The model
// is written from README.md and calls none of the program's code.
import server/scenarios { CommandResult }
import ../drawn_fleets { DrawnFleet, Pick, Picks }
import ../drawn_lists {
  Clash, DrawnEntries, DrawnEntry, Listing, Only, Place, Verdict, listing, tests,
}
import ../main { files_of }

with scenarios

// The numbers that begin the report's lines of one kind.
fn numbers_called(kind: Str, output: Str) -> List<Int> {
  output.lines()
    .filter(line => line.contains(": {kind}: "))
    .filter_map(line => line.split(':').get(1)?.to_int())
}

fn subsets_of(numbers: [Int]) -> List<List<Int>> {
  first = numbers.first() else return [[]]
  subsets_of(numbers[1..]).flat_map(rest => [rest, rest + [first]])
}

// What the model would print, but for the redundant lines and the summary.
fn model_notes(fleet: DrawnFleet, list: Listing, all_skips: Bool, only: Only) -> List<Text> {
  var notes = List<Text>()
  for at, line in list.entries {
    if not only.has_entry(line.place) { continue }
    if line.place == :gone {
      notes.push("list:{line.number}: vanished: no test is at or under {line.place.shown}")
    }

    if line.place == :unmatched {
      notes.push("list:{line.number}: vanished: no test matches {line.place.shown}")
    }

    for other in list.entries[..at] {
      Clash { test, machines } = list.clash(line, other, only) else continue
      first = machines[0]
      rest = match machines.size {
        1 => ""
        2 => " and 1 other machine"
        else => " and {machines.size - 1} other machines"
      }

      cited = "{other.verdict.shown} on line {other.number}, and both"
      overlap = match test {
        some(decided) => "{other.place.shown} is {cited} decide {tests[decided]} on"
        none => "{cited} match"
      }

      notes.push(
        "list:{line.number}: conflict: {line.place.shown} is {line.verdict.shown} here but "
          + "{overlap} m{first} ({fleet.configuration(first)}){rest}"
      )
    }
  }

  for test, name in tests {
    if not only.has_test(test) { continue }
    is_deliberate = list.is_deliberate(test)
    if not list.is_disabled(test) or (is_deliberate and not all_skips) { continue }
    deciding = List.filled_by(list.machine_count, machine => list.deciding(test, machine)).join([])
    var numbers =
      Set.of(deciding.map(line => line.number)).keys().sorted().map(number => "{number}")
    last = numbers.pop() else panic("some line skips it")
    cited = if numbers.is_empty() { "line {last}" } else { "lines {numbers.join(", ")} and {last}" }
    kind = if is_deliberate { "skipped" } else { "never run" }
    notes.push("list:{last}: {kind}: {name} is skipped on every machine, by {cited}")
  }

  notes
}

fn is_safe_to_delete(list: Listing, numbers: [Int]) -> Bool {
  rest = list.without(numbers)
  rest.meaning() == list.meaning() and list.never_run().has_all(rest.never_run())
}

fn check_redundant_lines(list: Listing, output: Str) {
  redundant = numbers_called("redundant", output)
  expect redundant == list.entries.map(line => line.number).filter(number => redundant.has(number))

  choices = subsets_of(redundant)
  for deleted in choices {
    expect is_safe_to_delete(list, deleted)
    expect list.without(deleted).clashes() == list.clashes()
  }

  for line in list.entries {
    is_reported =
      line.place.tests == "" or list.entries.any(other => list.clash(line, other) is not none)
    is_spare = choices.all(deleted => is_safe_to_delete(list, deleted + [line.number]))
    expect redundant.has(line.number) == (is_spare and not is_reported)
    if not redundant.has(line.number) { continue }

    // The note quotes its own line, and cites only entries that stay.
    start = "list:{line.number}: redundant: {line.place.shown} {line.verdict.shown} "
    reason = output.lines().filter_map(note => note.strip_prefix(start))[0]
    expect (reason == "matches no machine") == line.machines.is_empty()
    for cited in reason.replace(",", "").words().filter_map(word => word.to_int()) {
      expect reason.contains(" more")
        or (list.entries.any(other => other.number == cited) and not redundant.has(cited))
    }
  }
}

fn check_report(fleet: DrawnFleet, list: Listing, all_skips: Bool) -> Text {
  result = files_of(fleet, list).run(if all_skips { " --all-skips" } else { "" })
  check_notes(fleet, list, all_skips, :top, result)
  check_redundant_lines(list, result.stdout)
  result.stdout
}

// Checks all but which lines are called redundant.
fn check_notes(
  fleet: DrawnFleet,
  list: Listing,
  all_skips: Bool,
  only: Only,
  result: CommandResult,
) {
  var notes = result.stdout.lines().map(line => "{line}")
  summary = notes.pop() else ""
  notes.retain(note => not note.contains(": redundant: "))
  expect notes.sorted() == model_notes(fleet, list, all_skips, only).sorted()

  counts = ["conflict", "vanished", "redundant", "never run"].map(
    kind => numbers_called(kind, result.stdout).size
  )
  sizes = [
    list.entries.count(line => only.has_entry(line.place)),
    only.tests.size,
    list.machine_count,
  ]
  is_sound = counts.sum() == 0
  expect summary.words().filter_map(word => word.to_int())
    == if is_sound { copy sizes[..] } else { sizes + counts }
  expect summary.cut(':').0
    .ends_with("{list.machine_count.with_noun("machine", "machines")}{only.shown}")
  expect result.exit_code == (if is_sound { 0 } else { 1 }) and result.stderr == ""
}

// `whole` is the report without --only, which has been checked against the model.
fn check_folder(fleet: DrawnFleet, list: Listing, all_skips: Bool, only: Only, whole: Str) {
  result = files_of(fleet, list)
    .run(" --only {only.written}" + if all_skips { " --all-skips" } else { "" })
  check_notes(fleet, list, all_skips, only, result)
  if only == :top { expect result.stdout == whole }

  own = list.entries.filter(line => only.has_entry(line.place)).map(line => line.number)
  expect numbers_called("redundant", result.stdout)
    == numbers_called("redundant", whole).filter(number => own.has(number))

  // The whole report has the same notes in the same order, but may name another test in a conflict.
  notes = comparable_notes(result.stdout)
  expect notes == comparable_notes(whole).filter(note => notes.has(note))
}

fn comparable_notes(output: Str) -> List<Text> {
  output.lines()
    .filter(line => line.starts_with("list:"))
    .map(line => "{line.cut_text(" both decide ").0}")
}

// Does what a user would: deletes the lines that the report names, and runs it again.
fn check_tidying(fleet: DrawnFleet, drawn: [DrawnEntry], all_skips: Bool) {
  list = listing(fleet, drawn)
  output = check_report(fleet, list, all_skips)
  for only in Only.all { check_folder(fleet, list, all_skips, only, output) }

  tidied = list.without(numbers_called("redundant", output) + numbers_called("vanished", output))
  expect tidied.meaning() == list.meaning()
  _ = check_report(fleet, tidied, all_skips)
}

test "the printed report agrees with the model, before and after its lines are deleted" (
  fleet: DrawnFleet,
  drawn: DrawnEntries,
  all_skips: Bool,
) {
  check_tidying(fleet, drawn, all_skips)
}

// Random lists seldom disable a test everywhere, so these skip on each tag of a dimension in turn.
test "the printed report agrees with the model where separate skips meet" (
  fleet: DrawnFleet,
  drawn: DrawnEntries,
  places: [Place; 3],
  deliberate: Place?,
  all_skips: Bool,
) {
  var skips = List.filled_by(3, at => DrawnEntry {
    above: [],
    condition: [Pick(fleet.groups.size + at)],
    place: places[at],
    verdict: :skip,
    style: :plain,
  })

  if deliberate is some(place) {
    skips.push(DrawnEntry { above: [], condition: [], place, verdict: :skip, style: :plain })
  }

  check_tidying(fleet, drawn.first_items(4) + skips, all_skips)
}

test "the printed report agrees with the model where different paths are equally specific" (
  fleet: DrawnFleet,
  drawn: DrawnEntries,
  tied: [(Picks, Verdict); 3],
) {
  places: [Place; 3] = [:outer, :like_outer, :like_outer_too]
  check_tidying(fleet, drawn.first_items(4) + rivals(places, tied), false)
}

test "the printed report agrees with the model where paths conflict in several folders" (
  fleet: DrawnFleet,
  drawn: DrawnEntries,
  tied: [(Picks, Verdict); 3],
) {
  places: [Place; 3] = [:like_outer, :across, :other]
  check_tidying(fleet, drawn.first_items(4) + rivals(places, tied), false)
}

fn rivals(places: [Place; 3], tied: [(Picks, Verdict); 3]) -> List<DrawnEntry> {
  List.filled_by(3, at => DrawnEntry {
    above: [],
    condition: tied[at].0,
    place: places[at],
    verdict: tied[at].1,
    style: :plain,
  })
}

// Compares the audit with a slow model on small generated lists. The model is written from
// README.md and calls none of the program's code, which gets each list as text.
import ./samples { Condition }

const tests: List<Text> = ["f/g/a", "f/g/b", "f/gh", "top"]

// `rank` is the number of characters that count, or `own` for a test's own entry.
const own = 9

table Place  | text: Str | rank: Int | tests: Str {
  root       | "*"       | 0         | "0123"
  outer      | "f/"      | 2         | "012"
  inner      | "f/g/*"   | 4         | "01"
  first      | "f/g/a"   | own       | "0"
  second     | "f/g/b"   | own       | "1"
  gone       | "f/g/c"   | own       | ""
  like_outer | "*g/*"    | 2         | "01"
  ending     | "*/b"     | 2         | "1"
  beginning  | "f/g*"    | 3         | "012"
  like_inner | "f/*/a"   | 4         | "0"
  like_first | "*f/g/a"  | 5         | "0"
  unmatched  | "*/c"     | 2         | ""
}

table Verdict | text: Str {
  skip        | "Skip"
  pass        | "Pass"
  flaky       | "Failure Pass"
}

data Line { condition: Condition, place: Place, verdict: Verdict }
type Lines = List<Line> where it.size <= 8

fn Line.matches(self, machine: Int) -> Bool { @condition.matches(machine) }

fn Line.applies(self, test: Int, machine: Int) -> Bool {
  @place.tests.contains("{test}") and @matches(machine)
}

fn Line.decides(self, lines: [Line], test: Int, machine: Int) -> Bool {
  @applies(test, machine)
    and not lines.any(other => other.place.rank > @place.rank and other.applies(test, machine))
}

fn verdicts(lines: [Line], test: Int, machine: Int) -> Set<Verdict> {
  found = lines.filter(line => line.decides(lines, test, machine))
  if found.is_empty() { Set.of([Verdict.pass]) } else { Set.of(found.map(line => line.verdict)) }
}

fn lines_without(lines: [Line], removed: [Int]) -> List<Line> {
  var kept = List<Line>()
  for at, line in lines {
    if not removed.has(at) { kept.push(line) }
  }

  kept
}

// What's expected of every test on every machine.
fn meaning(lines: [Line]) -> List<Set<Verdict>> {
  List.filled_by(16, cell => verdicts(lines, cell / 4, cell % 4))
}

fn is_disabled(lines: [Line], test: Int) -> Bool {
  [0, 1, 2, 3].all(machine => verdicts(lines, test, machine) == Set.of([Verdict.skip]))
}

fn is_deliberate(lines: [Line], test: Int) -> Bool {
  is_disabled(lines.filter(line => line.verdict != :skip or line.condition == :always), test)
}

fn can_replace(kept: [Line], lines: [Line]) -> Bool {
  meaning(kept) == meaning(lines)
    and [0, 1, 2, 3].all(test => is_deliberate(kept, test) or not is_deliberate(lines, test))
}

fn model_conflicts(lines: [Line]) -> List<Conflict> {
  var found = List<Conflict>()
  for later, line in lines {
    for earlier, other in lines[..later] {
      if line.place.tests == "" or line.verdict == other.verdict { continue }
      if line.place == other.place {
        machines = [0, 1, 2, 3].filter(machine => line.matches(machine) and other.matches(machine))
        if machines.size > 0 {
          found.push(Conflict { earlier, later, test: none, machines })
        }

        continue
      }

      for test, name in tests {
        machines = [0, 1, 2, 3].filter(
          machine => line.decides(lines, test, machine) and other.decides(lines, test, machine)
        )
        if machines.is_empty() { continue }
        found.push(Conflict { earlier, later, test: name, machines })
        break
      }
    }
  }

  found
}

// Tries every combination of `optional` along with `removed`.
fn is_safe(lines: [Line], removed: List<Int>, optional: [Int]) -> Bool {
  next = optional.first() else return can_replace(lines_without(lines, removed), lines)
  is_safe(lines, removed, optional[1..]) and is_safe(lines, removed + [next], optional[1..])
}

fn compare_with_model(lines: [Line]) {
  written = lines.map(line => "{line.condition.text} {line.place.text} [ {line.verdict.text} ]")
  findings = run(samples.suite_of(tests.join(" "), written.map(line => line[..])))

  clashes = model_conflicts(lines)
  expect findings.conflicts == clashes

  // The redundant lines are safe to remove, and no unreported line could join them.
  expect is_safe(lines, [], findings.redundant)
  for at, line in lines {
    expect findings.vanished.has(at) == (line.place.tests == "")
    if line.place.tests == "" or clashes.any(clash => at == clash.earlier or at == clash.later) {
      expect not findings.redundant.has(at)
    } else {
      expect findings.redundant.has(at) or not is_safe(lines, [at], findings.redundant)
    }
  }

  for test, name in tests {
    reported = findings.never_run.filter(found => found.tests.has(name))
    expect reported.size == if is_disabled(lines, test) { 1 } else { 0 }
    for found in reported { expect found.is_deliberate == is_deliberate(lines, test) }
  }
}

test "the audit agrees with the model" (lines: Lines) { compare_with_model(lines) }

// Random lists seldom disable a test everywhere, so these begin by doing that.
test "the audit agrees with the model where separate skips meet" (
  places: (Place, Place),
  lines: Lines,
) {
  var all = copy lines.first_items(4)
  all.push(Line { condition: :debug, place: places.0, verdict: :skip })
  all.push(Line { condition: :release, place: places.1, verdict: :skip })
  compare_with_model(all)
}

test "the audit agrees with the model where a deliberate skip meets separate ones" (
  places: [Place; 3],
  lines: Lines,
) {
  compare_with_model(
    lines.first_items(4) + [
      Line { condition: :mac, place: places[0], verdict: :skip },
      Line { condition: :not_mac, place: places[1], verdict: :skip },
      Line { condition: :always, place: places[2], verdict: :skip },
    ]
  )
}

test "the audit agrees with the model where different paths are equally specific" (
  tied: [(Condition, Verdict); 3],
  lines: Lines,
) {
  places: [Place; 3] = [:outer, :like_outer, :ending]
  compare_with_model(
    lines.first_items(5) + List.filled_by(3, at => Line {
      condition: tied[at].0,
      place: places[at],
      verdict: tied[at].1,
    })
  )
}

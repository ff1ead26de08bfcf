import ./drawn_fleets { DrawnFleet, Pick, Picks }
import ./samples

fn names_matching(condition: Str) -> Text {
  fleet = parse(samples.machines)
  fleet.matching(condition.words().list()).list().map(at => fleet.machines[at].name).join(" ")
}

fn mistakes_in(text: Str) -> List<Mistake> {
  _ = parse(text) catch e { return e.mistakes }
  []
}

test "groups expand, however deeply they nest" {
  expect names_matching("") == "mac-rel mac-dbg win-rel linux-dbg"
  expect names_matching("Mac13") == "mac-rel"
  expect names_matching("Mac") == "mac-rel mac-dbg"
  expect names_matching("Posix") == "mac-rel mac-dbg linux-dbg"
}

test "tags of one dimension are alternatives, and those of different ones must all hold" {
  expect names_matching("Win Linux") == "win-rel linux-dbg"
  expect names_matching("Mac Release Win") == "mac-rel win-rel"
  expect names_matching("Win Debug") == ""
  expect names_matching("Win7") == ""
}

test "conditions agree with the model on any fleet" (drawn: DrawnFleet, mixed: (Picks, Picks)) {
  fleet = parse(drawn.text())
  expect fleet.machines.map(machine => "{machine.name} {machine.configuration.join(" ")}")
    == List.filled_by(drawn.machines.size, at => "m{at} {drawn.configuration(at)}")

  // Each name alone, and then a mix of them.
  for picks in List<List<Pick>>.filled_by(14, at => [Pick(at)]) + [mixed.0 + mixed.1] {
    condition = drawn.condition(picks)
    expect fleet.matching(condition.map(name => name.text[..])).list() == drawn.matching(condition)
  }
}

expect names_matching("mac") fails Invalid { reason: "unknown tag or group 'mac'" }
expect mistakes_in("dimension os = A") == [Mistake { line: none, reason: "no machine is declared" }]

test "mistakes of every kind are in the order of their lines" {
  text = "dimension os = A\nmachine m = B\n# c\rd\nmachine n = A\ngroup G =\n"
  expect mistakes_in(text).filter_map(mistake => mistake.line) == [2, 3, 5]
}

test "a bad declaration is refused" {
  for (added, reason) in [
    ("host m = A X", "expected dimension, group or machine, and then NAME = TAG..."),
    ("machine m A X", "expected dimension, group or machine, and then NAME = TAG..."),
    ("group G =", "expected dimension, group or machine, and then NAME = TAG..."),
    ("dimension os = C", "dimension 'os' is declared twice"),
    ("dimension cpu = A", "tag or group 'A' is declared twice"),
    ("dimension cpu = C, D", "'C,' can't be a name, since it has one of [ ] = ,"),
    ("group A = A B", "tag or group 'A' is declared twice"),
    ("group G = G", "unknown tag or group 'G'"),
    ("group G = A X", "group 'G' mixes os with build"),
    ("machine m = A", "machine 'm' needs exactly one tag of build"),
    ("machine m = A B X", "machine 'm' needs exactly one tag of os"),
    ("machine m = A Z", "unknown tag or group 'Z'"),
    ("group G = A\nmachine m = G X", "'G' is a group, not a tag"),
    ("machine m = A X\nmachine m = B X", "machine 'm' is declared twice"),
    ("machine m = A X\ndimension cpu = C", "dimensions have to come before machines"),
  ] {
    text = "dimension os = A B\ndimension build = X Y\n{added}"
    expect mistakes_in(text) == [Mistake { line: text.lines().size, reason }]
  }
}

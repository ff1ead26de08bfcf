import ./checker
import ./samples

// The report on the sample machines, without its summary.
fn notes(tests: Str, entries: [Str]) -> List<Text> {
  sample = samples.suite_of(tests, entries)
  var all = checker.report_on(sample).lines("list", sample)
  _ = all.pop()
  all
}

test "an entry has vanished if no test is at or under its path" {
  expect notes("fast/dom/a.html", [
    "fast/dom/b.html [ Failure ]",
    "fast/dom/ [ Failure ]",
    "fast/do [ Failure ]",
  ])
    == [
      "list:1: vanished: no test is at or under fast/dom/b.html",
      "list:3: vanished: no test is at or under fast/do",
    ]
  expect notes("", ["* [ Crash ]"]) == ["list:1: vanished: no test is at or under *"]
}

test "a variant is a test of its own, and its slashes don't make folders" {
  expect notes("é.html?type=video/mp4", [
    "é.html [ Failure ]",
    "é.html?type=video [ Failure ]",
    "é.html?type=video/mp4 [ Failure ]",
  ])
    == [
      "list:1: vanished: no test is at or under é.html, "
        + "but it has variants, such as é.html?type=video/mp4",
      "list:2: vanished: no test is at or under é.html?type=video",
    ]
}

test "a vanished pattern names a variant only if it matches all that precedes the first ?" {
  expect notes("a.b?x?y b?y", ["*x [ Crash ]", "a*?x [ Crash ]", "*b [ Crash ]", "b* [ Crash ]"])
    == [
      "list:1: vanished: no test matches *x",
      "list:2: vanished: no test matches a*?x",
      "list:3: vanished: no test matches *b, but it has variants, such as a.b?x?y",
    ]
}

test "a conflict names a machine that matches both entries" {
  expect notes("a.html", ["[ Mac ] a.html [ Failure ]", "[ Debug ] a.html [ Timeout ]"]) == [
    "list:2: conflict: a.html is [ Timeout ] here but [ Failure ] on line 1, "
      + "and both match mac-dbg (Mac14 Debug)",
  ]
  expect notes("fast/a.html", ["fast/* [ Skip ]", "[ Posix ] fast [ Pass ]"]) == [
    "list:2: conflict: fast is [ Pass ] here but [ Skip ] on line 1, "
      + "and both match mac-rel (Mac13 Release) and 2 other machines",
  ]
}

test "conditions that overlap only on a machine that doesn't exist don't conflict" {
  expect notes("a.html", ["[ Win ] a.html [ Failure ]", "[ Debug ] a.html [ Timeout ]"]) == []
}

test "a more specific path takes precedence, and doesn't conflict" {
  expect notes("fast/a.html fast/b.html", ["fast/a.html [ Pass ]", "fast/ [ Failure ]"]) == []
}

test "paths are as specific as their characters, and not their bytes" {
  expect notes("éé.html", ["éé* [ Crash ]", "*ml [ Failure ]"]) == [
    "list:2: conflict: *ml is [ Failure ] here but éé* is [ Crash ] on line 1, "
      + "and both decide éé.html on mac-rel (Mac13 Release) and 3 other machines",
  ]
}

test "a conflict between paths names its first test, even if another has an earlier machine" {
  expect notes("ab a-b axb", ["a* [ Crash ]", "*b [ Failure ]", "[ Mac Win ] a-b [ Timeout ]"]) == [
    "list:2: conflict: *b is [ Failure ] here but a* is [ Crash ] on line 1, "
      + "and both decide a-b on linux-dbg (Linux Debug)",
  ]
}

test "entries with the same pattern conflict even where they're overridden" {
  expect notes("f/a", ["*/ [ Crash ]", "[ Win ] */* [ Failure ]", "f/a [ Timeout ]"]) == [
    "list:2: conflict: */* is [ Failure ] here but [ Crash ] on line 1, "
      + "and both match win-rel (Win11 Release)",
  ]
}

test "vanished entries are reported only as vanished" {
  expect notes("a.html", ["b.html [ Pass ]", "b.html [ Failure ]"]) == [
    "list:1: vanished: no test is at or under b.html",
    "list:2: vanished: no test is at or under b.html",
  ]
}

test "separate skips of a test and its folder disable it everywhere" {
  expect notes("fast/a.html fast/b.html", [
    "[ Mac ] fast/a.html [ Skip ]",
    "[ Win ] fast/ [ Skip ]",
    "[ Linux Debug ] fast/a.html [ Skip ]",
  ]) == ["list:3: never run: fast/a.html is skipped on every machine, by lines 1, 2 and 3"]
}

test "a skip whose condition has come to match every machine is reported" {
  expect notes("a.html", ["[ Posix Win11 ] a.html [ Skip ]"])
    == ["list:1: never run: a.html is skipped on every machine, by line 1"]
}

test "a test still runs if a more specific entry turns it back on somewhere" {
  expect notes("fast/a.html", [
    "[ Posix ] fast/ [ Skip ]",
    "[ Win ] fast/ [ Skip ]",
    "[ Linux ] fast/a.html [ Pass ]",
  ]) == []
}

test "a skip with no condition is deliberate, unless it was overridden" {
  expect notes("fast/a.html", ["fast/ [ Skip ]"]) == []
  expect notes("slow.html fast/a.html fast/b.html", [
    "* [ Skip ]",
    "fast/ [ Pass ]",
    "[ Debug ] fast/a.html [ Skip ]",
    "[ Release ] fast/a.html [ Skip ]",
  ]) == ["list:4: never run: fast/a.html is skipped on every machine, by lines 3 and 4"]
}

test "a redundant line comes with its reason" {
  expect notes("a", ["[ Win7 ] a [ Crash ]"])
    == ["list:1: redundant: a [ Crash ] matches no machine"]
  expect notes("a", ["[ Mac ] a [ Pass ]"]) == ["list:1: redundant: a [ Pass ] repeats the default"]
  expect notes("f/a f/b", ["f/ [ Crash ]", "f/b [ Failure ]", "f/a [ Timeout ]"])
    == ["list:1: redundant: f [ Crash ] is overridden by lines 2 and 3"]
  expect notes("f/a f/b", ["* [ Crash ]", "f/ [ Crash ]", "f/a [ Pass ]"])
    == ["list:2: redundant: f [ Crash ] repeats line 1, and elsewhere is overridden by line 3"]
}

test "a reason cites only lines that stay" {
  expect notes("f/a", ["* [ Skip ]", "f/ [ Skip ]", "[ Mac ] f/a [ Skip ]"]) == [
    "list:2: redundant: f [ Skip ] repeats line 1",
    "list:3: redundant: f/a [ Skip ] repeats line 1",
  ]
}

test "a reason cites the first of the lines that decide in its place" {
  expect notes("dom/a.svg dom/b a.svg", ["*.svg [ Crash ]", "dom [ Crash ]", "dom/a.svg [ Crash ]"])
    == ["list:3: redundant: dom/a.svg [ Crash ] repeats line 1"]
}

test "a pattern that spells out a test's name isn't that test's own entry" {
  expect notes("a*b", ["a*b [ Crash ]", "*a*b* [ Crash ]"])
    == ["list:2: redundant: *a*b* [ Crash ] repeats line 1"]
  expect notes("a*b", ["*a*b* [ Crash ]", "a*b [ Crash ]"])
    == ["list:2: redundant: a*b [ Crash ] repeats line 1"]
}

test "a long reason is cut short" {
  tests = "a b c d e f g"
  entries = tests.words().map(test => "{test} [ Failure ]") + ["* [ Crash ]"]
  expect notes(tests, entries.map(entry => entry[..]))
    == ["list:8: redundant: * [ Crash ] is overridden by lines 1, 2, 3, 4, 5 and 2 more"]
}

type Variant = List<Piece> where it.size <= 3

table File | text: Str {
  plain    | "a"
  dotted   | "a.b"
  lettered | "ab"
  folder   | "d"
  inner    | "d/a"
}

table Piece | text: Str {
  mark      | "?"
  slash     | "/"
  digit     | "1"
  capital   | "Z"
  accented  | "é"
}

fn path_of(file: File, variant: Variant?) -> Text {
  pieces = variant else return file.text
  "{file.text}?{pieces.map(piece => piece.text).join("")}"
}

test "a vanished path names a variant exactly when it has one, and names the first" (
  drawn: List<(File, Variant?)>,
  file: File,
  variant: Variant?,
) {
  // A folder can't be listed.
  listed = drawn.filter(test => test != (File.folder, none))
  tests = listed.map(test => path_of(test.0, test.1))
  path = path_of(file, variant)
  found = notes(tests.join(" "), ["{path} [ Failure ]"])
  if tests.has(path) or (path == "d" and listed.any(test => test.0 == :inner)) {
    expect found == []
    return
  }

  variants =
    listed.filter(test => test.0 == file and variant is none).map(test => path_of(test.0, test.1))
  hint = match variants.min_by(test => copy test.bytes) {
    some(first) => ", but it has variants, such as {first}"
    none => ""
  }

  expect found == ["list:1: vanished: no test is at or under {path}{hint}"]
}

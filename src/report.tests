import ./samples

// The report on the sample machines, without its summary.
fn notes(tests: Str, entries: [Str]) -> List<Text> {
  sample = samples.suite_of(tests, entries)
  var all = lines("list", sample, audit.run(sample))
  _ = all.pop()
  all
}

test "an entry has vanished if no test is at or under its path" {
  expect notes("fast/dom/a.html", [
    "fast/dom/b.html [ Failure ]",
    "fast/dom/ [ Failure ]",
    "fast/do [ Failure ]",
  ])
    == [
      "list:1: vanished: no test is at or under fast/dom/b.html",
      "list:3: vanished: no test is at or under fast/do",
    ]
  expect notes("", ["* [ Crash ]"]) == ["list:1: vanished: no test is at or under *"]
}

test "a variant is a test of its own, and its slashes don't make folders" {
  expect notes("é.html?type=video/mp4", [
    "é.html [ Failure ]",
    "é.html?type=video [ Failure ]",
    "é.html?type=video/mp4 [ Failure ]",
  ])
    == [
      "list:1: vanished: no test is at or under é.html",
      "list:2: vanished: no test is at or under é.html?type=video",
    ]
}

import ./samples

const paths = "css/a.html css/b.svg dom/a.html dom/b.svg dom/events/c.svg domino/a.html"

fn findings_in_dom(entries: [Str]) -> Findings {
  sample = samples.suite_of(paths, entries)
  narrow(sample, audit.run(sample), folders.parse("dom", sample.tests))
}

test "a folder's entries cover a test in it, or have vanished from it" {
  own: List<Text> = ["*", "*.svg", "dom", "dom/events", "dom*", "./dom/gone/", "dom/*.png"]
  others: List<Text> = ["css", "domino", "*.png", "dom*.png", "dom.html", "domino/gone", "css/dom"]
  entries = (own + others).map(path => "{path} [ Crash ]")
  sample = samples.suite_of(paths, entries.map(entry => entry[..]))
  expect findings_in_dom(entries.map(entry => entry[..])).entries == positions_in(own)
  expect narrow(sample, audit.run(sample), folders.top).entries == positions_in(entries)
}

test "a conflict between paths names the folder's first test, and that test's machines" {
  expect findings_in_dom([
    "*.svg [ Crash ]",
    "*/*svg [ Slow ]",
    "[ Mac ] dom/b.svg [ Failure ]",
  ]).conflicts == [Conflict { earlier: 0, later: 1, test: "dom/b.svg", machines: [2, 3] }]
}

test "two of the folder's entries that conflict only outside it get no finding" {
  found = findings_in_dom(["*.svg [ Crash ]", "*/*svg [ Slow ]", "dom/*.svg [ Failure ]"])
  expect found
    == Findings { entries: [0, 1, 2], conflicts: [], vanished: [], redundant: [], never_run: [] }
}

test "entries with the same path conflict even if they're overridden in all of the folder" {
  expect findings_in_dom(["* [ Crash ]", "[ Win ] * [ Slow ]", "dom [ Failure ]"]).conflicts
    == [Conflict { earlier: 0, later: 1, test: none, machines: [2] }]
}

test "a line that changes nothing in the folder isn't redundant if it's needed elsewhere" {
  expect findings_in_dom(["*.svg [ Crash ]", "dom/*.svg [ Slow ]"]).redundant == []
  expect findings_in_dom(["*.svg [ Crash ]", "dom/*.svg [ Slow ]", "css/*.svg [ Slow ]"]).redundant
    == [0]
}

test "skips that disable tests in several folders are found for this one's alone" {
  expect findings_in_dom(["[ Debug ] *.svg [ Skip ]", "[ Release ] * [ Skip ]"]).never_run
    == [NeverRun { tests: ["dom/b.svg", "dom/events/c.svg"], skips: [0, 1], is_deliberate: false }]
}

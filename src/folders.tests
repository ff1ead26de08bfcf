fn sample() -> Inventory {
  inventory.parse("dom/a.html\ndom/events/b.html?p=x/y\ndomino/c\nmy é/d\nst*r/e\nwhy?/f\n")
}

fn refusal_of(written: Str, tests: Inventory) -> Text? {
  _ = parse(written, tests) catch e { return e.reason }
  none
}

test "a folder is spelled as in an entry" {
  expect parse(each("dom", "dom/", "dom/*", "./dom", "./dom/*"), sample()).prefix == "dom/"
  expect parse("dom/events", sample()).prefix == "dom/events/"
  expect parse("my é", sample()).prefix == "my é/"
}

test "* is the top folder, even if there are no tests" {
  expect parse("*", sample()) == top and parse("*", []) == top
}

test "anything else is refused, and quoted as it was given" {
  typos: List<Text> = ["./dmo/", "do", "Dom", "events", "dom ", "dom\u{200b}"]
  tests: List<Text> = [
    "dom/a.html", "dom/a.html/", "dom/events/b.html", "dom/events/b.html?p=x", "why?",
  ]
  patterns: List<Text> = ["dom*", "*/", "*/events", "dom/*/", "dom/**", "st*r"]
  malformed: List<Text> = [
    "", ".", "./", "./*", "/", "/*", "/dom", "dom//", "dom/events/..", "dom\\events",
  ]
  for written in typos + tests + patterns + malformed {
    expect refusal_of(written, sample()) == "'{written}' isn't a folder with a test in it"
  }
}

test "a folder holds what's in it at any depth, and nothing that only begins like it" {
  dom = parse("dom", sample())
  expect dom.holds(each("dom/a.html", "dom/events/b.html?p=x/y", "dom/fo*"))
  expect not dom.holds(each("domino/c", "dom.html", "dom?p=x/y", "css/dom/a.html", "dom*/a"))
  expect top.holds(each("", "a.html", "dom/a.html"))
}

fn is_match(path: Str, text: Str) -> Bool {
  (parse(path) else panic("it has a wildcard")).matches(text)
}

expect parse("virtual/*/dom/*.svg") == Pattern { start: "virtual/", middle: ["/dom/"], end: ".svg" }
expect parse(each("dom/a.html", "a.html?", "a.html?q=*x")) is none

test "after a ?, only a final * is a wildcard" {
  expect parse("a?*") == Pattern { start: "a?", middle: [], end: "" }
  expect parse("a?**") == Pattern { start: "a?*", middle: [], end: "" }
  expect parse("*?x*y?*") == Pattern { start: "", middle: ["?x*y?"], end: "" }
}

test "a wildcard stands for any run of characters, even none" {
  expect is_match("a*b", each("ab", "a/x/b", "a?b", "a*b", "aébb"))
}

test "the whole text has to match, and no two pieces may overlap" {
  expect not is_match("a*b", each("xab", "abx", "a", ""))
  expect not is_match(each("ab*ba", "*ab*ba*", "ab*b*a", "a*b*ba"), "aba")
}

test "dozens of wildcards don't stall a match" {
  expect not is_match("*a".repeat(60) + each("*b", "*b*"), "a".repeat(5000))
}

// Tries every run of characters for every wildcard.
fn model_matches(pattern: [Char], text: [Char]) -> Bool {
  first = pattern.first() else return text.is_empty()
  if first != '*' {
    return text.first() == first and model_matches(pattern[1..], text[1..])
  }

  model_matches(pattern[1..], text) or (text.size > 0 and model_matches(pattern, text[1..]))
}

// Every text of these characters, up to a size.
fn texts_of(chars: Str, size: Int) -> List<Text> {
  if size == 0 { return [""] }
  [""] + texts_of(chars, size - 1).flat_map(text => chars.char_list().map(char => "{text}{char}"))
}

test "every short pattern agrees with the model on every short text" {
  texts = texts_of("aé", 5)
  for path in texts_of("aé*", 5).filter(path => path.has('*')) {
    expect (path, texts.filter(text => is_match(path, text)))
      == (path, texts.filter(text => model_matches(path.char_list(), text.char_list())))
  }
}

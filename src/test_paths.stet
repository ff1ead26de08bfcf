// The paths of tests and of their folders. Each has one spelling, so that they compare as text.
//
// What follows a ? is a test's variant, as in `play.html?type=video/mp4`, and is taken literally.
import unicode
import ./lines { Invalid }

// Whether `path` names the test itself, or a folder that it's in. `a/b` doesn't cover `a/bc.html`.
pub fn covers(path: Str, test: Str) -> Bool {
  claim result
    == (path == "" or path == test or (test.starts_with(path + "/") and not path.has('?')))

  test.starts_with(path) and is_path_end(test, path.size)
}

// Whether the test's first `end` bytes are a path that covers it.
pub fn is_path_end(test: Str, end: Size) -> Bool {
  require end <= test.size

  end == 0 or end == test.size or (test[end] == '/' and not test[..end].has('?'))
}

pub fn parse_test(written: Str) -> Text {
  claim if succeeds { result != "" }

  parse_start(written, written)
}

// Reads a path that's the start of what was written. A refusal quotes all of that.
pub fn parse_start(start: Str, written: Str) -> Text {
  claim if succeeds { result != "" }

  for char in start.chars {
    if is_hidden(char) { fail unseen_in("path", char) }
  }

  path = start.trim_prefix("./")
  (file, _) = path.cut('?')
  if file.has('\\') or file.split('/').any(name => name is "" | "." | "..") {
    fail Invalid { reason: "'{written}' isn't a plain relative path, such as fast/dom/a.html" }
  }

  path
}

// With one of these, a path would look like a test's and not match it. The two joiners are allowed,
// because Persian words and emoji are spelled with them.
pub fn is_hidden(char: Char) -> Bool {
  not unicode.is_printable(char) and char is not '\u{200c}' | '\u{200d}'
}

pub fn unseen_in(what: Str, char: Char) -> Invalid {
  code = Int(char).hex(4).upper_ascii()
  Invalid { reason: "the {what} has a character that can't be seen, U+{code}" }
}

expect parse_test("./fast/a.html") == "fast/a.html"
expect parse_test("a.html?url=//x/../") == "a.html?url=//x/../"

test "a path with another spelling is refused" {
  expect parse_test(each("/a", "a/", "a//b", "a/./b", "../a", "a\\b", "./", "?x")) fails Invalid {
    ..,
  }
}

test "a name in any script is kept as it's written" {
  path = each("é/e\u{301}.html", "字/a b.html", "می\u{200c}روم.html", "a?❤\u{fe0f}\u{200d}🔥")
  expect parse_test(path) == path
}

// The paths of tests and of their folders. Each has one spelling, so that they compare as text.
//
// What follows a ? is a test's variant, as in `play.html?type=video/mp4`, and is taken literally.
import unicode
import ./lines { Invalid }

// Whether `path` names the test itself, or a folder that it's in. `a/b` doesn't cover `a/bc.html`.
pub fn covers(path: Str, test: Str) -> Bool {
  claim result
    == (path == "" or path == test or (test.starts_with(path + "/") and not path.has('?')))

  test.starts_with(path) and is_path_end(test, path.size)
}

// Whether the test's first `end` bytes are a path that covers it.
pub fn is_path_end(test: Str, end: Size) -> Bool {
  require end <= test.size

  end == 0 or end == test.size or (test[end] == '/' and not test[..end].has('?'))
}

pub fn parse_test(written: Str) -> Text {
  claim if succeeds { result != "" }

  for char in written.chars {
    if is_hidden(char) {
      code = Int(char).hex(4).upper_ascii()
      fail Invalid { reason: "the path has a character that can't be seen, U+{code}" }
    }
  }

  path = written.trim_prefix("./")
  (file, _) = path.cut('?')
  if file.has('\\') or file.split('/').any(name => name is "" | "." | "..") {
    fail Invalid { reason: "'{written}' isn't a plain relative path, such as fast/dom/a.html" }
  }

  path
}

// With one of these, a path would look like a test's and not match it. The two joiners are allowed,
// because Persian words and emoji are spelled with them.
fn is_hidden(char: Char) -> Bool {
  not unicode.is_printable(char) and char is not '\u{200c}' | '\u{200d}'
}

// A folder may be written as `a/b`, `a/b/` or `a/b/*`. The top one is `*`, and its path is empty.
pub fn parse_test_or_folder(written: Str) -> Text {
  if written == "*" { return "" }

  // Taken literally, a wildcard would match nothing, and its entry would be called vanished.
  (file, variant) = written.cut('?')
  path = if variant is none { file.strip_suffix("/*") else file.trim_suffix("/") } else { written }
  if path.cut('?').0.has('*') or path.ends_with("*") {
    fail Invalid { reason: "a * can only stand for a whole folder, as in fast/dom/*" }
  }

  parse_test(path)
}

expect parse_test_or_folder(each("a/b", "a/b/", "a/b/*", "./a/b/")) == "a/b"
expect parse_test_or_folder("*") == ""
expect parse_test_or_folder("a.html?only=(.*)/") == "a.html?only=(.*)/"
expect parse_test_or_folder(each("a/b*", "*/b", "a/*/", "a.html?*")) fails Invalid { .. }
expect parse_test("./fast/a.html") == "fast/a.html"
expect parse_test("a.html?url=//x/../") == "a.html?url=//x/../"

test "a path with another spelling is refused" {
  expect parse_test(each("/a", "a/", "a//b", "a/./b", "../a", "a\\b", "./", "?x")) fails Invalid {
    ..,
  }
}

test "a name in any script is kept as it's written" {
  path = each("é/e\u{301}.html", "字/a b.html", "می\u{200c}روم.html", "a?❤\u{fe0f}\u{200d}🔥")
  expect parse_test(path) == path
}

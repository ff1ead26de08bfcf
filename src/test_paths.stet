// The paths of tests and of their folders. Each has one spelling, so that they compare as text.
//
// What follows a ? is a test's variant, as in `play.html?type=video/mp4`, and is taken literally.
import ./lines { Invalid }

// Whether `path` names the test itself, or a folder that it's in. `a/b` doesn't cover `a/bc.html`.
pub fn covers(path: Str, test: Str) -> Bool {
  claim result
    == (path == "" or path == test or (test.starts_with(path + "/") and not path.has('?')))

  test.starts_with(path) and is_path_end(test, path.size)
}

// Whether the test's first `end` bytes are a path that covers it.
pub fn is_path_end(test: Str, end: Size) -> Bool {
  require end <= test.size

  end == 0 or end == test.size or (test[end] == '/' and not test[..end].has('?'))
}

pub fn parse_test(written: Str) -> Text {
  path = written.trim_prefix("./")
  (file, _) = path.cut('?')
  if file.has('\\') or file.split('/').any(name => name is "" | "." | "..") {
    fail Invalid { reason: "'{written}' isn't a plain relative path, such as fast/dom/a.html" }
  }

  path
}

// A folder may be written as `a/b`, `a/b/` or `a/b/*`. The top one is `*`, and its path is empty.
pub fn parse_test_or_folder(written: Str) -> Text {
  if written == "*" { return "" }

  // Taken literally, a wildcard would match nothing, and its entry would be called vanished.
  (file, variant) = written.cut('?')
  path = if variant is none { file.strip_suffix("/*") else file.trim_suffix("/") } else { written }
  if path.cut('?').0.has('*') or path.ends_with("*") {
    fail Invalid { reason: "a * can only stand for a whole folder, as in fast/dom/*" }
  }

  parse_test(path)
}

expect parse_test_or_folder(each("a/b", "a/b/", "a/b/*", "./a/b/")) == "a/b"
expect parse_test_or_folder("*") == ""
expect parse_test_or_folder("a.html?only=(.*)/") == "a.html?only=(.*)/"
expect parse_test_or_folder(each("a/b*", "*/b", "a/*/", "a.html?*")) fails Invalid { .. }
expect parse_test("./fast/a.html") == "fast/a.html"
expect parse_test("a.html?url=//x/../") == "a.html?url=//x/../"

test "a path with another spelling is refused" {
  expect parse_test(each("/a", "a/", "a//b", "a/./b", "../a", "a\\b", "./", "?x")) fails Invalid {
    ..,
  }
}

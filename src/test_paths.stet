// The paths of tests and of their folders. Each has one spelling, so that they compare as text.
//
// What follows a ? is a test's variant, as in `play.html?type=video/mp4`, and is taken literally.
import ./lines { Invalid }
import ./unseen

// Whether `path` names the test itself, or a folder that it's in. `a/b` doesn't cover `a/bc.html`.
pub fn covers(path: Str, test: Str) -> Bool {
  claim result
    == (path == "" or path == test or (test.starts_with(path + "/") and not path.has('?')))

  test.starts_with(path) and is_path_end(test, path.size)
}

// Whether the test's first `end` bytes are a path that covers it.
pub fn is_path_end(test: Str, end: Size) -> Bool {
  require end <= test.size

  end == 0 or end == test.size or (test[end] == '/' and not test[..end].has('?'))
}

// Why a path was refused.
pub type Flaw = has_unseen(Char) | not_plain

// `written` is quoted. For a folder, that may be more than was parsed.
pub fn Flaw.refusal(self, written: Str) -> Invalid {
  match self {
    :has_unseen(char) => unseen.refusal("path", char)
    :not_plain => Invalid {
      reason: "'{written}' isn't a plain relative path, such as fast/dom/a.html",
    }
  }
}

// Returns the one spelling of a path that has no closing slash, or fails with its flaw.
pub fn parse(written: Str) -> Text {
  claim if succeeds { result != "" }

  if unseen.first_in(written) is some(char) { fail Flaw.has_unseen(char) }

  path = written.trim_prefix("./")
  (file, _) = path.cut('?')
  if file.has('\\') or file.split('/').any(name => name is "" | "." | "..") { fail Flaw.not_plain }
  path
}

pub fn parse_test(written: Str) -> Text {
  claim if succeeds { result != "" }

  parse(written) catch flaw { fail flaw.refusal(written) }
}

expect parse_test("./fast/a.html") == "fast/a.html"
expect parse_test("a.html?url=//x/../") == "a.html?url=//x/../"

test "a path with another spelling is refused" {
  expect parse_test(each("/a", "a/", "a//b", "a/./b", "../a", "a\\b", "./", "?x")) fails Invalid {
    ..,
  }
}

test "a name in any script is kept as it's written" {
  path = each("é/e\u{301}.html", "字/a b.html", "می\u{200c}روم.html", "a?❤\u{fe0f}\u{200d}🔥")
  expect parse_test(path) == path
}

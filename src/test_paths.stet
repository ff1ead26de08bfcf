// The paths of tests and of their folders. Each has one spelling, so that they compare as text.
//
// What follows a ? is a test's variant, as in `play.html?type=video/mp4`, and is taken literally.
import ./lines { Invalid }

pub fn parse_test(written: Str) -> Text {
  path = written.trim_prefix("./")
  (file, _) = path.cut('?')
  if file.has('\\') or file.split('/').any(name => name is "" | "." | "..") {
    fail Invalid { reason: "'{written}' isn't a plain relative path, such as fast/dom/a.html" }
  }

  path
}

expect parse_test("./fast/a.html") == "fast/a.html"
expect parse_test("a.html?url=//x/../") == "a.html?url=//x/../"

test "a path with another spelling is refused" {
  expect parse_test(each("/a", "a/", "a//b", "a/./b", "../a", "a\\b", "./", "?x")) fails Invalid {
    ..,
  }
}

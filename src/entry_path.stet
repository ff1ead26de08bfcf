// The path of an entry: which tests it covers, and how specific it is.
import ./lines { Invalid }
import ./pattern { Pattern }
import ./test_paths

pub type EntryPath {
  pub readonly text: Text,         // Its one spelling. That of the top folder is empty.
  pub readonly pattern: Pattern?,  // This is none for a test or a folder.
  pub readonly specificity: Int,
}
  claim @pattern == pattern.parse(@text)
  claim @specificity == specificity_of(@text, @pattern)

pub EntryPath is Shown {
  fn text(self) -> Text {
    if @text.is_empty() { "*" } else { @text }
  }
}

// A path as it was written. Whether that was as a folder isn't part of an EntryPath, since `a` and
// `a/` are the same path.
pub type Spelling { pub readonly text: Text, pub readonly is_folder: Bool = false }

pub fn parse(written: Str) -> EntryPath { EntryPath(spelling_of(written)) }

pub fn EntryPath.new(take spelling: Spelling) -> EntryPath {
  text = take spelling.text
  parsed = pattern.parse(text)
  EntryPath { specificity: specificity_of(text, parsed), text, pattern: parsed }
}

// A folder may be written as `a/b`, `a/b/` or `a/b/*`, and the top one as `*`. A pattern's closing
// slash is short for `/*`.
pub fn spelling_of(written: Str) -> Spelling {
  claim if succeeds { (result.text == "") == (written == "*") }

  if written == "*" { return Spelling { text: "", is_folder: true } }

  if written.cut('?').0.contains("**") {
    fail Invalid { reason: "'{written}' has two wildcards in a row" }
  }

  folder = before_closing_slash(written)
  text = test_paths.parse(folder else written) catch flaw { fail flaw.refusal(written) }
  match folder {
    none => Spelling { text }
    some(start) if start.has('*') => Spelling { text: text + "/*" }
    some(_) => Spelling { text, is_folder: true }
  }
}

// Returns none unless the path closes as a folder's may. A variant's slashes don't make folders.
fn before_closing_slash(written: Str) -> Str? {
  if written.has('?') { none } else { written.strip_suffix("/*") else written.strip_suffix("/") }
}

// Counts the characters other than wildcards. A folder counts with its closing slash. A test's own
// path gets the same extra one, which puts it ahead of any other that covers the test.
fn specificity_of(text: Str, parsed: Pattern?) -> Int {
  if parsed is some(found) { return found.pieces().sum(piece => piece.char_count()) }
  if text.is_empty() { 0 } else { text.char_count() + 1 }
}

pub spec fn EntryPath.covers(self, test: Str) -> Bool {
  match @pattern {
    some(found) => found.can_spell(test)
    none => test_paths.covers(@text, test)
  }
}

// No other path that covers a test can override the test's own entry, or tie with it.
pub proof fn a_tests_own_entry_wins(own: EntryPath, other: EntryPath) {
  require own.pattern is none, own.text != "", other.covers(own.text), other != own
  claim other.specificity < own.specificity

  if other.pattern is some(found) { pattern.a_match_has_as_many_characters(found, own.text) }
}

expect parse(each("a/b", "a/b/", "a/b/*", "./a/b/")).text == "a/b"
expect spelling_of(each("a/", "./a/*", "*")).is_folder
expect not spelling_of(each("a", "a*/", "*/*", "a?x/")).is_folder
expect parse("*").text == ""
expect parse("a.html?only=(.*)/").text == "a.html?only=(.*)/"
expect parse(each("*", "a/*", "a.html?only=(.*)/")).pattern is none
expect parse(each("a/*/", "a/*/*", "./a/*/")).text == "a/*/*"
expect parse("*/").text == "*/*"
expect parse("*").specificity == 0
expect parse(each("dom", "dom/", "./dom/*", "été")).specificity == 4
expect parse(each("*.svg", "do/*/", "*é*t*é*s*", "a?*b*")).specificity == 4

test "a pattern is kept as it's written" {
  written = each("a/b*", "*/b", "a.html?*", "a.html?**", "a*?*", "*?x/", "a?x/*", "*?//../**x")
  expect parse(written).text == written and parse(written).pattern is not none
}

test "two wildcards in a row are refused, as is anything else that's refused in a path" {
  expect parse(each("**", "a/**", "a/**/b", "a**?x", "a**/")) fails Invalid { .. }
  expect parse(each("/*", "./*", "*//", "*//a", "../*.a", "*/..", "a\\*", "?*", "*\u{a0}")) fails _
}

test "every short path that's refused is quoted as it was written" {
  var paths: List<Text> = [""]
  for _ in 0..5 {
    paths = paths.flat_map(path => "a/*.?\\".char_list().map(char => "{path}{char}"))
    for written in paths {
      _ = parse(written) catch e {
        expect e.reason.split('\'').get(1) == written
        continue
      }
    }
  }
}

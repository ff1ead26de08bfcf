// The path of an entry: which tests it covers, and how specific it is.
import ./test_paths

pub type EntryPath {
  pub readonly text: Text,  // Its one spelling. That of the top folder is empty.
  pub readonly specificity: Int,
}
  claim @specificity == specificity_of(@text)

pub EntryPath is Shown {
  fn text(self) -> Text {
    if @text.is_empty() { "*" } else { @text }
  }
}

pub fn parse(written: Str) -> EntryPath {
  text = test_paths.parse_test_or_folder(written)
  EntryPath { specificity: specificity_of(text), text }
}

// A folder counts with its closing slash. A test's own path gets the same extra one, which puts it
// ahead of any other that covers the test.
fn specificity_of(text: Str) -> Int {
  if text.is_empty() { 0 } else { text.char_count() + 1 }
}

pub spec fn EntryPath.covers(self, test: Str) -> Bool { test_paths.covers(@text, test) }

expect parse("*").specificity == 0
expect parse(each("dom", "dom/", "./dom/*", "été")).specificity == 4

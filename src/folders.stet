// The folder that a report is about. That's the top one, unless --only names another.
import ./entry_path
import ./inventory { Inventory }
import ./lines { Invalid }

// `prefix` is its path and a slash, or is empty for the top folder.
pub type Folder { pub readonly prefix: Text }

pub const top = Folder { prefix: "" }

// Reads a folder that's spelled as in an entry. Any but the top one has to have a test in it.
pub fn parse(written: Str, tests: Inventory) -> Folder {
  claim succeeds
    == (entry_path.parse(written) returns path
      and path.pattern is none
      and (path.text == "" or any test in tests { test != path.text and path.covers(test) }))

  // It holds just the tests that lie under the path, as an entry's would.
  claim if succeeds {
    entry_path.parse(written) returns path
      and result.is_top() == (path.text == "")
      and every test in tests { test == path.text or result.holds(test) == path.covers(test) }
  }

  refusal = Invalid { reason: "'{written}' isn't a folder with a test in it" }
  path = entry_path.parse(written) catch _ { fail refusal }
  if path.text.is_empty() { return top }
  if path.pattern is not none or not inventory.is_folder(tests, path.text) { fail refusal }
  Folder { prefix: path.text + "/" }
}

pub fn Folder.is_top(self) -> Bool { @prefix.is_empty() }

// Whether a test's or an entry's path is in the folder, at any depth.
pub fn Folder.holds(self, path: Str) -> Bool { path.starts_with(@prefix) }

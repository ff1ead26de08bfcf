// The lines of the expectations file: `BUG... [ TAG... ] PATH [ RESULT... ]`.
import bitset { BitSet }
import ./entry_path { EntryPath }
import ./expectation { Expectation }
import ./fleet { Fleet }
import ./inventory { Inventory }
import ./lines { Invalid, InvalidFile, content_of, has_stray_break, says_nothing }
import ./unseen

pub data Entry {
  line: Int,
  path: EntryPath,
  has_condition: Bool,
  machines: BitSet,  // The positions in the fleet of those that meet the condition.
  expectation: Expectation,
}

// Whether it matches only real machines, and all of them if it has no condition.
pub spec fn Entry.fits(self, machine_count: Int) -> Bool {
  (every at: Int {
    if @machines.has(at) { 0 <= at < machine_count }
  }) and (@has_condition or every at in 0..machine_count { @machines.has(at) })
}

pub spec fn are_in_line_order(entries: [Entry]) -> Bool {
  every later, entry in entries {
    every earlier in 0..later { entries[earlier].line < entry.line }
  }
}

pub fn parse_all(text: Str, builders: Fleet, tests: Inventory) -> List<Entry> {
  spec written = text.lines()

  // No line is passed over: each is blank or a comment, or has an entry with that line's number.
  claim if succeeds {
    every index, line in written {
      not has_stray_break(line)
        and (says_nothing(line) or any entry in result { entry.line == index + 1 })
    }
  }

  // Each entry is what the line with its number says, and no two have the same number.
  claim if succeeds {
    every entry in result {
      1 <= entry.line <= written.size
        and parse(entry.line, content_of(written[entry.line - 1]), builders, tests) returns read
        and identical(read, entry)
    }
  }

  claim if succeeds { are_in_line_order(result) }
  claim if succeeds {
    every entry in result { entry.fits(builders.machines.size) }
  }

  // A file is refused only for its bad lines, and exactly those are named.
  claim if fails InvalidFile { mistakes } {
    mistakes.size > 0
      and (every mistake in mistakes {
        mistake.line is some(number) and 1 <= number <= written.size
      })
  }

  claim if fails InvalidFile { mistakes } {
    every index, line in written {
      (any mistake in mistakes { mistake.line == index + 1 })
        == (has_stray_break(line)
          or (not says_nothing(line)
            and parse(index + 1, content_of(line), builders, tests) fails _))
    }
  }

  lines.parse_each(text, (line, content) => parse(line, content, builders, tests))
}

fn parse(line: Int, text: Str, builders: Fleet, tests: Inventory) -> Entry {
  claim if succeeds { result.line == line and result.fits(builders.machines.size) }
  claim if succeeds {
    parts_of(text) returns parts
      and result.has_condition == (parts.condition is not none)
      and (every word in parts.tags() { builders.knows(word) })
      and (every at: Int {
        result.machines.has(at) == builders.is_met_by(parts.tags(), at)
      })
      and result.path == entry_path.parse(parts.path)
      and result.expectation == expectation.parse(parts.results)
  }

  // A line with a condition applies only on machines that a word of it names.
  claim if succeeds and parts_of(text) returns parts and parts.condition is some(words) {
    every at in result.machines.list() {
      any word in words { builders.names(word, at) }
    }
  }

  // A path that's written as a folder covers only what's inside that folder.
  claim if succeeds and parts_of(text) returns parts and result.path.pattern is none {
    if not parts.path.has('?') and (parts.path.ends_with("/") or parts.path.ends_with("/*")) {
      every test in tests {
        if result.path.covers(test) { test.starts_with(result.path.text + "/") }
      }
    }
  }

  parts = parts_of(text)

  // A path such as css/2 looks like a bug. Taken for one, its tests would silently lose the entry.
  if parts.bugs.first_where(bug => inventory.begins_a_path(tests, bug)) is some(word) {
    fail Invalid { reason: "'{word}' can't be a bug, since a test's path begins with it" }
  }

  // Every machine would meet it, though its line was written for some of them.
  if parts.condition is some([]) { fail Invalid { reason: "the condition has no tag" } }

  // A folder's spelling loses its slash, so this would become the test's own entry.
  spelling = entry_path.spelling_of(parts.path)
  if spelling.is_folder and inventory.is_test(tests, spelling.text) {
    fail Invalid { reason: "'{spelling.text}' is a test, not a folder" }
  }

  // Without this step, the search is near its limit.
  proof fleet.a_condition_names_its_machines(builders, parts.tags())
  Entry {
    line,
    path: EntryPath(spelling),
    has_condition: parts.condition is not none,
    machines: builders.matching(parts.tags()),
    expectation: expectation.parse(parts.results),
  }
}

data Parts { bugs: List<Str>, condition: List<Str>?, path: Str, results: List<Str> }

fn Parts.tags(self) -> [Str] { @condition else [] }

// This reads from the right, because a path may have brackets in it.
fn parts_of(text: Str) -> Parts {
  (subject, results) = cut_last_list(text) else fail malformed()
  path = subject.words().last() else fail malformed()
  if path.starts_with("[") { fail malformed() }

  before_path = subject.trim_suffix(path).trim()
  listed = cut_last_list(before_path)
  bugs = listed?.0 else before_path
  for word in bugs.words() { check_bug(word) }

  Parts { bugs: bugs.words().list(), condition: listed?.1, path, results }
}

fn malformed() -> Invalid {
  Invalid { reason: "expected BUG... [ TAG... ] PATH [ RESULT... ]" }
}

// Splits `before [ a b ]` into `before` and the list's words.
fn cut_last_list(text: Str) -> (Str, List<Str>)? {
  (before, list) = (try text.strip_suffix("]")).cut_last('[')
  (before.trim(), (try list).words().list())
}

// Refuses a word before the path, unless it's a bug.
fn check_bug(word: Str) {
  if word.has('[') or word.has(']') { fail malformed() }
  if (unseen.at_start_of(word) else unseen.first_in(word)) is some(char) {
    fail unseen.refusal("bug", char)
  }

  if not is_bug(word) {
    fail Invalid { reason: "'{word}' comes before the path, and isn't a bug" }
  }
}

// If any word could be a bug, a tag without its brackets or a second path would go unnoticed. If
// one could begin with any character, so would a comment's mark.
fn is_bug(word: Str) -> Bool {
  if word.get(0) is not some('a'..='z' | 'A'..='Z' | '0'..='9') { return false }

  (_, last_name) = word.cut_last('/')
  word.contains("://")
    or (word.starts_with("Bug(") and word.ends_with(")"))
    or (last_name is some(number) and number.to_u64() is not none)
}

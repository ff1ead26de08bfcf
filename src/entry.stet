// The lines of the expectations file: `BUG... [ TAG... ] PATH [ RESULT... ]`.
import ./expectation { Expectation }
import ./fleet { Fleet }
import ./lines { Invalid }
import ./test_paths

pub data Entry {
  line: Int,
  path: Text,
  has_condition: Bool,
  machines: Set<Int>,  // The positions in the fleet of those that meet the condition.
  expectation: Expectation,
}

pub fn parse_all(text: Str, builders: Fleet) -> List<Entry> {
  var entries = List<Entry>()
  lines.parse_each(text, (line, content) => entries.push(parse(line, content, builders)))
  entries
}

// This reads from the right, because a path may have brackets in it.
fn parse(line: Int, text: Str, builders: Fleet) -> Entry {
  (subject, results) = cut_last_list(text) else fail malformed()
  path = subject.words().last() else fail malformed()
  if path.starts_with("[") { fail malformed() }

  before_path = subject.trim_suffix(path).trim()
  (bugs, condition) = cut_last_list(before_path) else (before_path, List<Str>())
  for word in bugs.words() {
    if word.has('[') or word.has(']') { fail malformed() }
    if not is_bug(word) {
      fail Invalid { reason: "'{word}' comes before the path, and isn't a bug" }
    }
  }

  Entry {
    line,
    path: test_paths.parse_test_or_folder(path),
    has_condition: not condition.is_empty(),
    machines: builders.matching(condition),
    expectation: expectation.parse(results),
  }
}

fn malformed() -> Invalid {
  Invalid { reason: "expected BUG... [ TAG... ] PATH [ RESULT... ]" }
}

// Splits `before [ a b ]` into `before` and the list's words.
fn cut_last_list(text: Str) -> (Str, List<Str>)? {
  (before, list) = (try text.strip_suffix("]")).cut_last('[')
  (before.trim(), (try list).words().list())
}

// If any word could be a bug, a tag without its brackets or a second path would go unnoticed.
fn is_bug(word: Str) -> Bool {
  (_, last_name) = word.cut_last('/')
  word.contains("://")
    or (word.starts_with("Bug(") and word.ends_with(")"))
    or (last_name is some(number) and number.to_u64() is not none)
}

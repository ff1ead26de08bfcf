// The test inventory, which has the path of one test on each line.
import ./lines { InvalidFile, Mistake }
import ./test_paths { covers }

part proofs/inventory

pub type Inventory = List<Text> where it.is_sorted()

data Row { line: Int, path: Text }

// Returns the tests in order of their paths, each once.
pub fn parse(text: Str) -> Inventory {
  claim if succeeds {
    every line in text.lines() {
      not lines.has_stray_break(line)
        and (lines.says_nothing(line)
          or (test_paths.parse_test(lines.content_of(line)) returns path and result.has(path)))
    }
  }

  claim if succeeds {
    every test in result {
      any line in text.lines() {
        test_paths.parse_test(lines.content_of(line)) returns path and path == test
      }
    }
  }

  claim if succeeds {
    every at in 1..result.size { result[at - 1] < result[at] }
  }

  // No test is another's folder.
  claim if succeeds {
    every test in result {
      every other in result { test == other or not covers(test, other) }
    }
  }

  (rows, mistyped) =
    lines.try_each(text, (line, content) => Row { line, path: test_paths.parse_test(content) })
  tests = paths_of(rows)
  folders = folders_among(tests)
  listed_folders = rows
    .filter(row => folders.has(row.path))
    .map(row => Mistake { line: row.line, reason: "'{row.path}' is a folder, not a test" })
  lines.refuse_any(mistyped + listed_folders)
  prove every test in tests { test != "" and not folders.has(test) }
  prove every test in tests { not has_test_under(tests, test) }
  tests
}

fn paths_of(rows: [Row]) -> Inventory {
  claim every path: Text {
    result.has(path) == any row in rows { row.path == path }
  }

  claim every at in 1..result.size { result[at - 1] < result[at] }

  var paths = rows.map(row => copy row.path)
  paths.sort()
  paths.dedup()
  paths
}

fn folders_among(paths: Inventory) -> Set<Text> {
  claim every path: Text {
    result.has(path) == (paths.has(path) and is_folder(paths, path))
  }

  var folders = Set<Text>()
  for at, path in paths {
    invariant every done: Text {
      folders.has(done) == (paths[..at].has(done) and is_folder(paths, done))
    }

    // Paths that begin with this one come straight after it, so few need a search.
    proof a_folder_begins_the_next_path(paths, at)
    if paths.get(at + 1) is some(next) and next.starts_with(path) and is_folder(paths, path) {
      folders.add(path)
    }
  }

  folders
}

// Whether `word` is a test, a folder with a test in it, or the first word of a test's path.
pub fn begins_a_path(tests: Inventory, word: Str) -> Bool {
  is_test(tests, word) or is_folder(tests, word) or first_with(tests, "{word} ") is not none
}

pub fn is_test(tests: Inventory, path: Str) -> Bool {
  claim result == tests.has(path)

  first_with(tests, path) == path
}

// The first test that's this file with a variant. A variant has no variants of its own.
pub fn first_variant(tests: Inventory, path: Str) -> Str? {
  if path.has('?') { none } else { first_with(tests, path + "?") }
}

spec fn has_test_under(tests: [Text], path: Str) -> Bool {
  any test in tests { test != path and covers(path, test) }
}

pub fn is_folder(tests: Inventory, path: Str) -> Bool {
  claim if result { has_test_under(tests, path) }
  claim if path != "" and has_test_under(tests, path) { result }

  not path.has('?') and first_with(tests, path + "/") is not none
}

// The first test that begins with `start`.
fn first_with(tests: Inventory, start: Str) -> Str? {
  from tests
  claim if result is some(first) { tests.has(first) and first.starts_with(start) }
  claim every test in tests {
    if test.starts_with(start) { result is some(first) and first <= test }
  }

  at = tests.partition_point(test => test < start)
  proof prefixed_tests_come_first(tests, start, at)
  first = try tests.get(at)
  if first.starts_with(start) { first[..] } else { none }
}

expect parse("") == []
expect parse("b.html\n# new\na/my test.html\n./b.html\n") == ["a/my test.html", "b.html"]
expect parse("a.html\nfolder/\n") fails InvalidFile { mistakes: [Mistake { line: 2, .. }] }

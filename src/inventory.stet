// The test inventory, which has the path of one test on each line.
import ./lines { InvalidFile, Mistake }
import ./test_paths

pub type Inventory = List<Text> where it.is_sorted()

// Returns the tests in order of their paths, each once.
pub fn parse(text: Str) -> Inventory {
  claim if succeeds {
    every test: Text { result.has(test) == paths_in(text).has(test) }
  }

  claim if succeeds {
    every at in 1..result.size { result[at - 1] < result[at] }
  }

  // No test is another's folder.
  claim if succeeds {
    every test in result {
      every other in result { test == other or not test_paths.covers(test, other) }
    }
  }

  var tests = paths_in(text)
  tests.sort()
  tests.dedup()
  tests
}

// Whether `word` is a test, a folder with a test in it, or the first word of a test's path.
pub fn begins_a_path(tests: Inventory, word: Str) -> Bool {
  path = word.trim_prefix("./")
  first_from(tests, path) == path
    or test_paths.covers(path, first_from(tests, "{path}/"))
    or first_from(tests, "{path} ").starts_with("{path} ")
}

// The first test that doesn't sort before `start`, or "" if there's none.
fn first_from(tests: Inventory, start: Str) -> Str {
  tests.get(tests.partition_point(test => test < start)) else ""
}

fn paths_in(text: Str) -> List<Text> {
  claim if succeeds {
    every line in text.lines() {
      not lines.has_stray_break(line)
        and (lines.says_nothing(line)
          or (test_paths.parse_test(lines.content_of(line)) returns path and result.has(path)))
    }
  }

  claim if succeeds {
    every test in result {
      any line in text.lines() {
        test_paths.parse_test(lines.content_of(line)) returns path and path == test
      }
    }
  }

  lines.parse_each(text, (_, line) => test_paths.parse_test(line))
}

expect parse("") == []
expect parse("b.html\n# new\na/my test.html\n./b.html\n") == ["a/my test.html", "b.html"]
expect parse("a.html\nfolder/\n") fails InvalidFile { mistakes: [Mistake { line: 2, .. }] }

// The test inventory, which has the path of one test on each line.
import ./lines { InvalidFile, Mistake }
import ./test_paths

// Returns the tests in order of their paths, each once.
pub fn parse(text: Str) -> List<Text> {
  var tests = List<Text>()
  lines.parse_each(text, (_, line) => tests.push(test_paths.parse_test(line)))
  tests.sort()
  tests.dedup()
  tests
}

expect parse("") == []
expect parse("b.html\n# new\na/my test.html\n./b.html\n") == ["a/my test.html", "b.html"]
expect parse("a.html\nfolder/\n") fails InvalidFile { mistakes: [Mistake { line: 2, .. }] }

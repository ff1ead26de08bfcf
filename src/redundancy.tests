import ./audit
import ./samples

fn redundant_lines(tests: Str, entries: [Str]) -> List<Int> {
  sample = samples.suite_of(tests, entries)
  audit.run(sample).redundant.map(at => sample.entries[at].line)
}

test "one of a set of duplicates stays" {
  expect redundant_lines("a", ["a [ Crash Failure ]", "a [ Failure Crash ]", "a [ Crash Failure ]"])
    == [2, 3]
}

test "the more general line stays" {
  expect redundant_lines("f/a", ["f/a [ Failure ]", "f/ [ Failure ]"]) == [1]
  expect redundant_lines("a", [
    "[ Mac ] a [ Skip ]",
    "[ Linux ] a [ Skip ]",
    "[ Posix ] a [ Skip ]",
  ]) == [1, 2]
  expect redundant_lines("a", ["[ Posix Win ] a [ Skip ]", "a [ Skip ]"]) == [1]
}

test "a line is redundant if others cover it between them" {
  expect redundant_lines("a", [
    "[ Mac ] a [ Crash ]",
    "[ Debug ] a [ Crash ]",
    "[ Release ] a [ Crash ]",
  ]) == [1]
}

test "a line that repeats an outer folder is needed if a folder between them differs" {
  expect redundant_lines("f/a f/g/b f/g/c", [
    "f/ [ Failure ]",
    "[ Win ] f/g/ [ Timeout ]",
    "f/g/b [ Failure ]",
  ]) == []
}

test "a line isn't redundant if it could only go after another" {
  expect redundant_lines("f/a", ["f/ [ Failure ]", "f/a [ Pass ]"]) == [1]
  expect redundant_lines("f/a", ["f/a [ Pass ]"]) == [1]
}

test "lines that are in a conflict, or that shield a test from one, stay" {
  expect redundant_lines("f/a", [
    "f/ [ Failure ]",
    "f/ [ Failure Timeout ]",
    "f/a [ Failure Timeout ]",
  ]) == []
}

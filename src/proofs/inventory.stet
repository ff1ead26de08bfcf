// Why the paths that begin with some text are together in a sorted list, straight after that text.
part of inventory

proof fn prefix_sorts_first(start: Str, path: Str) {
  require path.starts_with(start)
  claim start <= path
}

proof fn stays_in_order(tests: [Text], earlier: Int, later: Int) {
  require tests.is_sorted(), 0 <= earlier <= later < tests.size
  claim tests[earlier] <= tests[later]
  decreases later

  if earlier < later { stays_in_order(tests, earlier, later - 1) }
}

// `at` is where `start` would be inserted.
proof fn prefixed_tests_come_first(tests: [Text], start: Str, at: Int) {
  require tests.is_sorted(), 0 <= at <= tests.size
  require at == 0 or tests[at - 1] < start, at == tests.size or start <= tests[at]
  claim every test in tests {
    if test.starts_with(start) {
      at < tests.size and tests[at].starts_with(start) and tests[at] <= test
    }
  }
}

proof fn a_folder_begins_the_next_path(paths: [Text], at: Int) {
  require paths.is_sorted(), 0 <= at < paths.size
  claim if has_test_under(paths, paths[at]) {
    at + 1 < paths.size and paths[at + 1].starts_with(paths[at])
  }

  prove every other, path in paths {
    if path != paths[at] and path.starts_with(paths[at]) {
      at + 1 < paths.size and paths[at + 1].starts_with(paths[at])
    }
  } by {
    prefix_sorts_first(paths[at], path)
    if other <= at { stays_in_order(paths, other, at) }
  }
}

import ./samples

// The sample machines are mac-rel, mac-dbg, win-rel and linux-dbg.
fn samples_under(conditions: [Str]) -> List<Int> {
  entries = samples.entries(conditions.map(tags => "[ {tags} ] a [ Crash ]\n").join(""))
  samples_for(entries, List.filled_by(entries.size, at => at), 4)
}

test "one machine stands for all those that the entries can't tell apart" {
  expect samples_under([]) == [0]
  expect samples_under(["Release Debug", "Posix Win", "Win7"]) == [0]
  expect samples_under(["Mac"]) == [0, 2]
  expect samples_under(["Posix", "Mac"]) == [0, 2, 3]
  expect samples_under(["Mac", "Debug"]) == [0, 1, 2, 3]
}

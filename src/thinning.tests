import ./samples { Condition }

test "earlier candidates go first, and the last of a group stays" {
  // The groups are 0 and 1, and 1 and 2: first on two machines, and then on two tests.
  sample = each(
    samples.suite_of("a", [
      "[ Mac13 ] a [ Crash ]",
      "[ Mac ] a [ Crash ]",
      "[ Mac14 ] a [ Crash ]",
      "b [ Crash ]",
    ]),
    samples.suite_of("ab bc", ["*a* [ Crash ]", "*b* [ Crash ]", "*c* [ Crash ]", "d [ Crash ]"]),
  )
  expect thin(sample, [0, 1, 2, 3]) == Set.of([0, 2, 3])
  expect thin(sample, [1, 0, 2]) == Set.of([1])
}

type Few = Int where 0 <= it < 5

// The entries are *0* to *4*, and agree. So a group has all those that apply to a test on a
// machine.
test "a candidate stays exactly if it's the last of some group when its turn comes" (
  conditions: [Condition; 5],
  drawn: List<List<Few>>,
  picks: List<Few>,
) {
  tests = drawn.map(digits => "t" + digits.map(at => "{at}").join(""))
  written = List.filled_by(5, at => "{conditions[at].text} *{at}* [ Crash ]")
  groups = drawn.flat_map(
    digits => List.filled_by(
      4,
      machine => Set.of(digits.map(at => Int(at)).filter(at => conditions[at].matches(machine))),
    )
  )

  candidates = Set.of(picks.map(pick => Int(pick))).keys()
  var removed = Set<Int>()
  for candidate in candidates {
    if not groups.any(group => group.difference(removed) == Set.of([candidate])) {
      removed.add(candidate)
    }
  }

  expect thin(samples.suite_of(tests.join(" "), written.map(line => line[..])), candidates)
    == removed
}

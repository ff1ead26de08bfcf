import ./samples

// The sample machines are mac-rel, mac-dbg, win-rel and linux-dbg.
test "a tier has equally specific entries, and is overridden wherever a higher one applies" {
  sample = samples.suite_of("dom/a.svg", [
    "* [ Slow ]",
    "[ Win ] dom [ Failure ]",
    "[ Mac Debug ] dom/a.svg [ Crash ]",
    "[ Linux ] *.svg [ Crash ]",
  ])
  expect tiers_of(sample, sample.cohorts[0]).map(tier => (tier.entries, tier.overridden.list()))
    == [([2], []), ([1, 3], [1]), ([0], [1, 2, 3])]
}

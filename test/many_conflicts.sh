#!/bin/sh
# A list's conflicts take about as long to find as to print, which here is under a second.
set -eu
. "$(dirname "$0")/timed.inc"

rest='0 vanished, 0 redundant, 0 never run'

echo dom/a.svg > tests
awk 'BEGIN { for (n = 0; n < 500; n++) print "dom [ Failure ]\n*.svg [ Crash ]" }' > alternating
expect_within alternating 5 "250,000 conflicts, $rest"

# It makes no difference how the lines are ordered, or whether the report is on one folder.
sort alternating > blocks
expect_within blocks 5 "250,000 conflicts, $rest" --only dom

# Nor that different lines decide on each machine.
awk 'BEGIN {
  for (n = 0; n < 500; n++) print "[ O" n % 30 " ] dom [ Failure ]\n*.svg [ Crash ]"
}' > conditions
expect_within conditions 5 "250,000 conflicts, $rest"

# Nor that the same lines decide many tests, each on its own machines.
awk 'BEGIN {
  for (n = 0; n < 2000; n++) {
    print "dom/" n ".svg" > "tests"
    print "[ O" n % 30 " O" int(n / 30) % 30 " ] dom/" n ".svg [ Slow ]"
  }
}' | cat alternating - > overridden
expect_within overridden 5 "250,000 conflicts, $rest"

# Nor that no two lines have the same path. These are the first 1,000 patterns such as *a*b*c*.
echo abcdefghijklmnopqrstuvwxyz > tests
awk 'BEGIN {
  for (a = 97; a < 123; a++) for (b = a + 1; b < 123; b++) for (c = b + 1; c < 123; c++) {
    if (n < 1000) printf "*%c*%c*%c* [ %s ]\n", a, b, c, n++ % 2 ? "Crash" : "Failure"
  }
}' > different
expect_within different 5 "250,000 conflicts, $rest"

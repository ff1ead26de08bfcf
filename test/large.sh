#!/bin/sh
# Runs the built program, $PROGRAM, on a list the size of a large browser's. Each of its 2,000
# folders has one finding of each kind, and the reported lines are then deleted.
set -eu
. "$(dirname "$0")/timed.inc"

awk 'BEGIN {
  for (f = 0; f < 2000; f++) {
    folder = "external/wpt/area" f % 40 "/feature" f "/"
    for (t = 0; t < 100; t++) print folder t ".html" > "tests"
    print "[ Mac ] " folder " [ Skip ]"
    print "[ Win ] " folder "0.html [ Skip ]"
    print "[ O3 ] " folder "1.html [ Skip ]"
    print "[ Win ] " folder "2.html [ Failure ]"
    print "[ D ] " folder "2.html [ Timeout ]"
    print folder "gone.html [ Crash ]"
    for (t = 3; t < 7; t++) print "crbug.com/" f " " folder t ".html [ Failure Pass ]"
  }
}' > list

everything='200,000 tests and 60 machines'
findings='2,000 conflicts, 2,000 vanished, 2,000 redundant, 2,000 never run'
expect_within list 2 "Checked 20,000 entries, $everything: $findings"

awk -F: 'NR == FNR { if ($3 ~ /redundant|vanished/) drop[$2]; next } !(FNR in drop)' out list > tidy
left='2,000 conflicts, 0 vanished, 0 redundant, 2,000 never run'
expect_within tidy 2 "Checked 16,000 entries, $everything: $left"

# One folder has a fortieth of the first list, and another has all of it.
share='50 conflicts, 50 vanished, 50 redundant, 50 never run'
folder=external/wpt/area1
expect_within list 2 "Checked 500 entries, 5,000 tests and 60 machines in $folder: $share" \
  --only $folder
expect_within list 2 "Checked 20,000 entries, $everything in external: $findings" --only external

# This list has 2,000 patterns. The 100 that begin with * leave no two tests with the same entries,
# and the others all begin alike. Those conflict with their folders, but for 20 that vanish. So does
# the one with dozens of wildcards. The first eight are overridden in every folder.
awk 'BEGIN {
  for (t = 0; t < 99; t++) print "[ O" (15 + t % 15) " ] */" t ".html [ Slow ]"
  for (s = 0; s < 40; s++) stars = stars "*e"
  print stars "*x* [ Crash ]"
  for (f = 0; f < 2000; f++) {
    folder = "external/wpt/area" f % 40 "/feature" f "/"
    print "[ Mac ] " folder " [ Failure ]"
    pattern = "external/wpt/*area" f % 40 "/feature" f (f < 1880 ? "/" : "x*")
    if (f < 1900) print "[ Mac D ] " pattern " [ Timeout ]"
    for (t = 0; t < 8; t++) print folder t ".html [ Failure Pass ]"
  }
}' > patterns

# It takes under a second. Trying every pattern on every test would take far longer.
findings='1,880 conflicts, 21 vanished, 8 redundant, 0 never run'
expect_within patterns 3 "Checked 20,000 entries, $everything: $findings"

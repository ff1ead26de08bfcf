#!/bin/sh
# Runs the built program, $PROGRAM, on a list the size of a large browser's. Each of its 2,000
# folders has one finding of each kind, and the reported lines are then deleted.
set -eu

awk 'BEGIN {
  for (v = 0; v < 15; v++) { mac = mac " Mac" v; win = win " Win" v }
  print "dimension os =" mac win
  print "dimension build = Release Debug"
  print "group Mac =" mac
  print "group Win =" win
  count = split(mac win, systems, " ")
  for (s = 1; s <= count; s++) {
    print "machine rel-" s " = " systems[s] " Release"
    print "machine dbg-" s " = " systems[s] " Debug"
  }
}' > machines

awk 'BEGIN {
  for (f = 0; f < 2000; f++) {
    folder = "external/wpt/area" f % 40 "/feature" f "/"
    for (t = 0; t < 100; t++) print folder t ".html" > "tests"
    print "[ Mac ] " folder " [ Skip ]"
    print "[ Win ] " folder "0.html [ Skip ]"
    print "[ Mac3 ] " folder "1.html [ Skip ]"
    print "[ Win ] " folder "2.html [ Failure ]"
    print "[ Debug ] " folder "2.html [ Timeout ]"
    print folder "gone.html [ Crash ]"
    for (t = 3; t < 7; t++) print "crbug.com/" f " " folder t ".html [ Failure Pass ]"
  }
}' > list

expect_summary() {
  code=0
  "$PROGRAM" "$1" --tests tests --machines machines > out || code=$?
  [ "$code" = 1 ] || { echo "expected exit code 1, but got $code"; exit 1; }
  echo "Checked $2 entries, 200,000 tests and 60 machines: $3." > expected
  tail -n 1 out | diff expected -
}

expect_summary list 20,000 '2,000 conflicts, 2,000 vanished, 2,000 redundant, 2,000 never run'

awk -F: 'NR == FNR { if ($3 ~ /redundant|vanished/) drop[$2]; next } !(FNR in drop)' out list > tidy
expect_summary tidy 16,000 '2,000 conflicts, 0 vanished, 0 redundant, 2,000 never run'

# This list has 2,000 patterns. The 100 that begin with * leave no two tests with the same entries,
# and the others all begin alike. Those conflict with their folders, but for 20 that vanish. So does
# the one with dozens of wildcards. The first eight are overridden in every folder.
awk 'BEGIN {
  for (t = 0; t < 99; t++) print "[ Win" t % 15 " ] */" t ".html [ Slow ]"
  for (s = 0; s < 40; s++) stars = stars "*e"
  print stars "*x* [ Crash ]"
  for (f = 0; f < 2000; f++) {
    folder = "external/wpt/area" f % 40 "/feature" f "/"
    print "[ Mac ] " folder " [ Failure ]"
    pattern = "external/wpt/*area" f % 40 "/feature" f (f < 1880 ? "/" : "x*")
    if (f < 1900) print "[ Mac Debug ] " pattern " [ Timeout ]"
    for (t = 0; t < 8; t++) print folder t ".html [ Failure Pass ]"
  }
}' > patterns

started=$(date +%s)
expect_summary patterns 20,000 '1,880 conflicts, 21 vanished, 8 redundant, 0 never run'

# It takes under a second. Trying every pattern on every test would take far longer.
[ $(($(date +%s) - started)) -le 10 ] || { echo "the list with patterns took too long"; exit 1; }

# Checks one folder of the first list, which has the entries and tests in $2, and $3 of each finding.
expect_folder() {
  code=0
  "$PROGRAM" list --tests tests --machines machines --only "$1" > out || code=$?
  [ "$code" = 1 ] || { echo "expected exit code 1, but got $code"; exit 1; }
  echo "Checked $2 and 60 machines in $1: $3 conflicts, $3 vanished, $3 redundant, $3 never run." \
    > expected
  tail -n 1 out | diff expected -
}

expect_folder external/wpt/area1 '500 entries, 5,000 tests' 50
expect_folder external '20,000 entries, 200,000 tests' 2,000

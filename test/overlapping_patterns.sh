#!/bin/sh
# Each of 200,000 tests matches 50 of 100 patterns, and no two match the same ones. A run takes a
# few seconds.
set -eu
. "$(dirname "$0")/timed.inc"

# Every awk has its own rand(), so this is used in its place.
random='function below(n) { seed = (seed ? seed : 1) * 48271 % 2147483647; return seed % n }'

awk "$random"'BEGIN {
  for (w = 0; w < 100; w++) words[w] = sprintf("w%02d", w)
  for (t = 0; t < 200000; t++) {
    for (w = 0; w < 50; w++) {
      other = w + below(100 - w)
      word = words[other]; words[other] = words[w]; words[w] = word
      printf "%s%s", w ? "-" : "dom/", word
    }
    print ""
  }
}' > tests

awk 'BEGIN {
  for (w = 0; w < 100; w++) printf "%s*w%02d* [ Failure ]\n", w < 75 ? "[ O" w % 30 " ] " : "", w
}' > agreeing
expect_within agreeing 10 '0 conflicts, 0 vanished, 85 redundant, 0 never run'

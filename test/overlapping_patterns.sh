#!/bin/sh
# Each of 200,000 tests matches 50 of 100 patterns, and no two match the same ones. A run takes a
# few seconds.
set -eu
. "$(dirname "$0")/timed.inc"

# Every awk has its own rand(), so this is used in its place.
random='function below(n) { seed = (seed ? seed : 1) * 48271 % 2147483647; return seed % n }'

awk "$random"'BEGIN {
  for (w = 0; w < 100; w++) words[w] = sprintf("w%02d", w)
  for (t = 0; t < 200000; t++) {
    for (w = 0; w < 50; w++) {
      other = w + below(100 - w)
      word = words[other]; words[other] = words[w]; words[w] = word
      printf "%s%s", w ? "-" : "dom/", word
    }
    print ""
  }
}' > tests

awk 'BEGIN {
  for (w = 0; w < 100; w++) printf "%s*w%02d* [ Failure ]\n", w < 75 ? "[ O" w % 30 " ] " : "", w
}' > agreeing
expect_within agreeing 10 '0 conflicts, 0 vanished, 85 redundant, 0 never run'

# The rest get a quarter of those tests.
head -n 50000 tests > quarter
mv quarter tests

# It makes no difference that the conditions tell every machine from every other.
awk "$random"'BEGIN {
  for (w = 0; w < 100; w++) {
    printf "[ %s", w % 3 == 0 ? "R" : w % 3 == 1 ? "D" : ""
    for (n = below(15); n >= 0; n--) printf " O%d", below(30)
    printf " ] *w%02d* [ Failure ]\n", w
  }
}' > conditions
expect_within conditions 4 '0 conflicts, 0 vanished, 8 redundant, 0 never run'

# Nor that the patterns skip their tests, or disagree, or aren't all equally specific.
sed 's/Failure/Skip/' agreeing > skips
expect_within skips 4 '0 conflicts, 0 vanished, 87 redundant, 0 never run'

sed '/[13579]\*/s/Failure/Crash/' agreeing > disagreeing
expect_within disagreeing 4 '1,094 conflicts, 0 vanished, 0 redundant, 0 never run'

sed 's/\*w.[0-4]/dom&/' conditions > ranked
expect_within ranked 6 '0 conflicts, 0 vanished, 7 redundant, 0 never run' --only dom

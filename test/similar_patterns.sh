#!/bin/sh
# Each list has 2,000 patterns that are made of the same few words or letters, for 200,000 tests. A
# run takes under a second, but for the last, which takes three.
set -eu
. "$(dirname "$0")/timed.inc"

# These are 4,000 ways to set twelve flags, and each is in the names of 50 tests.
awk 'BEGIN {
  split("flipY alpha srgb mip cube depth stencil msaa blend clamp wrap lod", flags, " ")
  for (n = 0; n < 4000; n++) {
    name = "gpu/cts.html?"
    for (f = 1; f <= 12; f++) name = name flags[f] (int(n / 2 ^ (12 - f)) % 2 ? "=true;" : "=false;")
    for (t = 0; t < 50; t++) print "virtual/suite" t % 5 "/" name "size=" int(t / 5) > "tests"
    if (n % 2 == 0) print "virtual/*/" name "* [ Failure ]"
  }
}' > flags
expect_within flags 3 'no problems'

# It makes no difference that they've vanished, and so are tried again without the tests' variants.
sed 's/?/-/' tests | sed 's/$/?v/' > renamed
mv renamed tests
sed 's/?/-/; s/\* \[/size=0 [/' flags > vanished
expect_within vanished 4 '0 conflicts, 2,000 vanished, 0 redundant, 0 never run'

# These have a wildcard between each two characters.
awk 'BEGIN {
  for (f = 0; f < 2000; f++) {
    folder = "external/wpt/area" f % 40 "/feature" f "/"
    for (t = 0; t < 100; t++) printf "%stest-%03d.html\n", folder, t > "tests"
    pattern = folder "test-000.htm"
    gsub(/./, "&*", pattern)
    print pattern "l [ Failure ]"
  }
}' > wildcards
expect_within wildcards 4 '0 conflicts, 0 vanished, 1,990 redundant, 0 never run'

# Nor does it matter that there are only two digits, that many runs of them are alike, and that the
# patterns' beginnings are all different.
awk 'function bits(n, count, text) {
  for (text = ""; count-- > 0; n = int(n / 2)) text = text n % 2
  return text
}
BEGIN {
  for (t = 0; t < 200000; t++) print "dom/" bits(t * 7919, 24) "-" bits(t, 18) ".html" > "tests"
  for (p = 0; p < 2000; p++) print "*" bits(p * 7919, 24) "*" bits(p, 12) "* [ Failure ]"
}' > digits
expect_within digits 9 'no problems'

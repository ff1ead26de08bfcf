#!/bin/sh
# A list's conflicts take about as long to find as to print, which here is under a second.
set -eu
. "$(dirname "$0")/timed.inc"

rest='0 vanished, 0 redundant, 0 never run'

echo dom/a.svg > tests
awk 'BEGIN { for (n = 0; n < 500; n++) print "dom [ Failure ]\n*.svg [ Crash ]" }' > alternating
expect_within alternating 5 "250,000 conflicts, $rest"

#!/bin/sh
# Runs the built flood, and checks that just the new receptions are accepted, and in good time.
set -e
folder=$(mktemp -d)
trap 'rm -r "$folder"' EXIT
stet build bench/flood.stet -o "$folder/flood" >/dev/null
"$folder/flood" >"$folder/report"
cat "$folder/report"

sed 's/.*: //; s/[a-z]*=//g' "$folder/report" | awk '
  BEGIN { split("1 400000 0 1 400000 0", expected) }
  $1 != expected[NR] { print "the wrong number were accepted in scenario " NR; bad = 1 }
  $2 > 1000 { print "too slow in scenario " NR; bad = 1 }
  END { exit bad || NR != 6 }
'

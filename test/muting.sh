#!/bin/sh
# Runs the built muting benchmark, and checks what it recovers with a gateway muted and without.
set -e
folder=$(mktemp -d)
trap 'rm -r "$folder"' EXIT
stet build bench/muting.stet -o "$folder/muting" >/dev/null
"$folder/muting" 50000 >"$folder/report"
cat "$folder/report"

sed 's/.*: //; s/[a-z_]*=//g; s/%//g' "$folder/report" | awk '
  BEGIN { split("91.9 93.5 96.0 95.3 94.7 93.5 99.7 95.3", expected) }
  $1 < 3000 { print "too slow in scenario " NR; bad = 1 }
  $3 < expected[NR] - 0.3 || $3 > expected[NR] + 0.3 {
    print "the wrong share was recovered in scenario " NR; bad = 1
  }
  $4 > 15 { print "too many wrong packets in scenario " NR; bad = 1 }
  $5 > 0 { print "a packet was repeated in scenario " NR; bad = 1 }
  END { exit bad || NR != 8 }
'

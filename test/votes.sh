#!/bin/sh
# Runs the built voting benchmark, and checks what it recovers with voting and without.
set -e
folder=$(mktemp -d)
trap 'rm -r "$folder"' EXIT
stet build bench/votes.stet -o "$folder/votes" >/dev/null
"$folder/votes" 5000 >"$folder/report"
cat "$folder/report"

grep -E 'gateways, (0|24) bits' "$folder/report" | sed 's/.*: //; s/[a-z_]*=//g; s/%//g' | awk '
  BEGIN { split("37 84 57 99", least); split("41 88 63 100", most) }
  $1 < 3000 { print "too slow in scenario " NR; bad = 1 }
  $3 <= least[NR] || $3 > most[NR] { print "the wrong share was recovered in scenario " NR; bad = 1 }
  NR % 2 == 0 && $4 > wrong + 3 { print "voting added too many wrong packets in scenario " NR; bad = 1 }
  $5 > 0 { print "a packet was repeated in scenario " NR; bad = 1 }
  { wrong = $4 }
  END { exit bad || NR != 4 }
'

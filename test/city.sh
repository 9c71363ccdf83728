#!/bin/sh
# Runs the built benchmark, and checks its speed and its score in every scenario.
set -e
folder=$(mktemp -d)
trap 'rm -r "$folder"' EXIT
stet build bench/main.stet -o "$folder/bench" >/dev/null
"$folder/bench" 50000 >"$folder/report"
cat "$folder/report"

# About a fifth of the packets have one damaged copy, so 82% is the most that could be recovered.
# The last two scenarios lower max_distance, and so recover fewer.
sed 's/.*: //; s/[a-z_]*=//g; s/%//g' "$folder/report" | awk '
  BEGIN { split("77 77 77 77 77 77 77 77 77 70 54", least) }
  $1 < 3000 { print "too slow in scenario " NR; bad = 1 }
  $3 < least[NR] { print "too few recovered in scenario " NR; bad = 1 }
  $4 > 10 { print "too many wrong packets in scenario " NR; bad = 1 }
  $5 > 0 { print "a packet was repeated in scenario " NR; bad = 1 }
  END { exit bad || NR != 11 }
'

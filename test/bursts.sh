#!/bin/sh
# Runs the built burst benchmark, and checks that it gives README.md's counts of wrong packets.
set -e
folder=$(mktemp -d)
trap 'rm -r "$folder"' EXIT
stet build bench/bursts.stet -o "$folder/bursts" >/dev/null
"$folder/bursts" 400000 >"$folder/report"
cat "$folder/report"

# Each scenario has a count for `repair`, for `vote` and for a combiner.
sed 's/.*wrong=//; s/ .*//' "$folder/report" | paste -d ' ' - - - >"$folder/wrong"
diff - "$folder/wrong" <<'END'
53 0 150
0 0 28
0 0 0
605 17 1621
7 2 94
0 0 0
3163 328 6776
57 45 444
0 0 0
END

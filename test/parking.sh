#!/bin/sh
# Runs the built parking load. The digest covers every outcome and tally, in order, and was taken
# from the combiner before it was tuned.
set -e
folder=$(mktemp -d)
trap 'rm -r "$folder"' EXIT
stet build bench/parking.stet -o "$folder/parking" >/dev/null
"$folder/parking" 1000000 >"$folder/report"
echo "delivered=831314 surplus=2677091 lost=194054 digest=f048032e9d3431eb" | diff - "$folder/report"

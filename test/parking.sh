#!/bin/sh
# Runs the built parking load. The digest covers every outcome and tally, in order, and was taken
# from the combiner before it was tuned.
set -e
folder=$(mktemp -d)
trap 'rm -r "$folder"' EXIT
stet build bench/parking.stet -o "$folder/parking" >/dev/null
"$folder/parking" 50000 >"$folder/report"
echo "delivered=41541 surplus=133990 lost=9783 digest=2656c663002605d4" | diff - "$folder/report"

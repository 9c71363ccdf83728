#!/bin/sh
# Runs the built parking load. The digest covers every outcome and tally, in order, and was taken
# from the combiner before it was tuned, with a max_distance of 8.
set -e
. test/helpers/bench.sh
run_bench parking 1000000
echo "delivered=831314 surplus=2602131 lost=269014 digest=08004331d1c73c79" | diff - "$folder/report"

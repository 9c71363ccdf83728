#!/bin/sh
# Runs the built burst benchmark, and checks its counts of wrong packets. README.md gives some.
set -e
. test/helpers/bench.sh
run_bench bursts 400000
expect_scenarios 27

# The counts are for `repair`, for `vote` and for a combiner.
expect_wrong() {
  expect "$1, repair" wrong == "$2"
  expect "$1, vote" wrong == "$3"
  expect "$1, combiner" wrong == "$4"
}

expect_wrong '22 bytes, CRC-16, 8 unspent' 53 0 150
expect_wrong '22 bytes, CRC-16, 12 unspent' 0 0 28
expect_wrong '22 bytes, CRC-32, 24 unspent' 0 0 0
expect_wrong '6 bytes, CRC-16, 8 unspent' 605 17 1621
expect_wrong '6 bytes, CRC-16, 12 unspent' 7 2 94
expect_wrong '6 bytes, CRC-32, 24 unspent' 0 0 0
expect_wrong '3 bytes, CRC-16, 8 unspent' 3163 328 6776
expect_wrong '3 bytes, CRC-16, 12 unspent' 57 45 444
expect_wrong '3 bytes, CRC-32, 24 unspent' 0 0 0

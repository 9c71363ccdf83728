#!/bin/sh
# Runs the built benchmark, and checks its speed and its score in every scenario.
set -e
. test/helpers/bench.sh
run_bench main 50000
expect_scenarios 11

expect_recovered() {
  expect "$1" recovered '>=' "$2"
  expect "$1" per_second '>=' 3000
  expect "$1" wrong '<=' 10
  expect "$1" duplicates == 0
}

# About a fifth of the packets have one damaged copy, so 82% is the most that could be recovered.
expect_recovered 'crc16' 77
expect_recovered 'crc16, 255 bytes' 77
expect_recovered 'crc16, 200 ms window' 77
expect_recovered 'crc16, plain' 77
expect_recovered 'crc16, plain, 200 ms window' 77
expect_recovered 'crc32' 77
expect_recovered 'crc32, 16 bits apart' 77
expect_recovered 'crc32, plain' 77
expect_recovered 'crc32, plain, 8 unspent' 77
expect_recovered 'crc16, 6 bits apart' 70
expect_recovered 'crc16, 4 bits apart' 54

#!/bin/sh
# Runs the built muting benchmark, and checks what it recovers with a gateway muted and without.
set -e
. test/helpers/bench.sh
run_bench muting 50000
expect_scenarios 8

expect_recovered() {
  expect "$1" recovered '>=' "$2 - 0.3"
  expect "$1" recovered '<=' "$2 + 0.3"
  expect "$1" per_second '>=' 3000
  expect "$1" wrong '<=' 15
  expect "$1" duplicates == 0
}

expect_recovered 'shared_antenna, 0 bits' 91.9
expect_recovered 'shared_antenna, 0 bits, muted' 93.5
expect_recovered 'shared_antenna, 24 bits' 96.0
expect_recovered 'shared_antenna, 24 bits, muted' 95.3
expect_recovered 'noisy, 0 bits' 94.7
expect_recovered 'noisy, 0 bits, muted' 93.5
expect_recovered 'noisy, 24 bits' 99.7
expect_recovered 'noisy, 24 bits, muted' 95.3

#!/bin/sh
# Runs the built flood, and checks that just the new receptions are accepted, and in good time.
set -e
. test/helpers/bench.sh
run_bench flood
expect_scenarios 6

expect_accepted() {
  expect "$1" accepted == "$2"
  expect "$1" ms '<=' 1000
}

for lead in near far; do
  expect_accepted "$lead, one reception" 1
  expect_accepted "$lead, stuck clock" 400000
  expect_accepted "$lead, all of those again" 0
done

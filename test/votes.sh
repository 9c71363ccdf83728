#!/bin/sh
# Runs the built voting benchmark, and checks what it recovers with voting and without.
set -e
. test/helpers/bench.sh
run_bench votes 5000

expect_recovered_between() {
  expect "$1" recovered '>' "$2"
  expect "$1" recovered '<=' "$3"
  expect "$1" per_second '>=' 3000
  expect "$1" duplicates == 0
}

expect_recovered_between '3 to 5 gateways, 0 bits' 37 41
expect_recovered_between '3 to 5 gateways, 24 bits' 84 88
expect_recovered_between '5 to 8 gateways, 0 bits' 57 63
expect_recovered_between '5 to 8 gateways, 24 bits' 99 100

# Voting adds next to no wrong packets.
for site in '3 to 5 gateways' '5 to 8 gateways'; do
  without_voting=$(figure "$site, 0 bits" wrong)
  expect "$site, 24 bits" wrong '<=' "$without_voting + 3"
done

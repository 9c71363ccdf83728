# Helpers for scripts that run a benchmark. Its report has a line for each scenario, such as
# "crc16, plain: recovered=78.21% wrong=3".
folder=$(mktemp -d)
trap 'rm -r "$folder"' EXIT

# Builds bench/NAME.stet, and runs it with the remaining arguments. What it prints is left in
# $folder/report.
run_bench() {
  stet build "bench/$1.stet" -o "$folder/bench" >/dev/null
  shift
  "$folder/bench" "$@" >"$folder/report"
  cat "$folder/report"
}

fail() {
  echo "$1" >&2
  exit 1
}

expect_scenarios() {
  [ "$(wc -l <"$folder/report")" -eq "$1" ] || fail "the report should have $1 scenarios"
}

# Prints one of a scenario's figures, as in `figure 'crc16, plain' wrong`.
figure() {
  sed -n "s/^$1:.* $2=\([0-9][0-9.]*\).*/\1/p" "$folder/report" >"$folder/figure"
  [ "$(wc -l <"$folder/figure")" -eq 1 ] || fail "$1: the report should give $2 once"
  cat "$folder/figure"
}

# Compares a figure with a limit, as in `expect 'crc16, plain' wrong '<=' 10`.
expect() {
  value=$(figure "$1" "$2") || exit 1
  awk "BEGIN { exit !($value $3 $4) }" || fail "$1: $2 is $value, and should be $3 $4"
}

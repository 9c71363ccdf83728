#!/bin/sh
# Releases programs that each use just a few of the package's calls, since what a release has to
# prove depends on the calls. Run it from the package's folder. It takes about six minutes.
set -e
. test/helpers/project.sh

line_for() {
  case $1 in
    size) echo 'Console.print("{checksum.size()}")' ;;
    seal) echo 'Console.print("{checksum.seal(bytes).size}")' ;;
    passes) echo 'Console.print("{checksum.passes(bytes)}")' ;;
    repair) echo 'Console.print("{mender.repair(checksum, [bytes, bytes], 8).unspent_bits}")' ;;
    vote) echo 'Console.print("{mender.vote(checksum, [bytes, bytes, bytes], 8).unspent_bits}")' ;;
    new) echo 'combiner = mender.Combiner(checksum, mender.Settings { min_unspent_bits: 8, window: 5ms })' ;;
    var) echo "var $(line_for new)" ;;
    add) echo 'Console.print("{combiner.add(1, Moment.epoch(), bytes)}")' ;;
    advance) echo 'Console.print("{combiner.advance(Moment.epoch() + 1s).size}")' ;;
    finish) echo 'Console.print("{combiner.finish().size}")' ;;
    pending) echo 'Console.print("{combiner.pending()}")' ;;
    tallies) echo 'for _, tally in combiner.tallies { Console.print("{tally.bit_error_rate() else 1.0}") }' ;;
  esac
}

for calls in size seal passes repair vote 'new pending' 'new tallies' 'var add' 'var advance' \
    'var finish' 'var add advance' 'vote var add finish tallies'; do
  echo "$calls"
  body=$(for call in $calls; do echo "  $(line_for "$call")"; done)
  {
    printf 'import radio/mender\n\nfn main() {\n  checksum = mender.Checksum(mender.crc16_kermit)\n'
    case $body in *bytes*) echo '  bytes = List.filled(15, u8(0))' ;; esac
    printf '%s\n}\n' "$body"
  } >"$folder/main.stet"

  # An empty cache keeps one program's proofs from standing in for another's.
  name=$(echo "calls $calls" | tr ' ' _)
  export STET_CACHE="$folder/cache_$name"
  enter_new_project "$name" <"$folder/main.stet"
  quietly stet check --fix
  release_and_run
done

// Uses each of the package's calls. test/release.sh ships this from a project of its own.
import mender { Checksum, Combiner, Outcome, Settings }

fn damaged(packet: [u8], bits: [Size]) -> List<u8> {
  var bytes = copy packet
  for bit in bits { bytes[bit / 8] ^= u8(1) << (bit % 8) }
  bytes
}

fn print_outcomes(outcomes: [Outcome]) {
  for outcome in outcomes {
    Console.print(match outcome {
      :delivered(delivery) => "{delivery.payload().utf8_lossy()}, {delivery.voted_bits} voted"
      :surplus(surplus) => "{surplus.matched.reception.gateway} is surplus"
      :lost(loss) => "{loss.reception.gateway} is lost: {loss.cause}"
    })
  }
}

fn main() {
  checksum = Checksum(mender.crc16_xmodem)
  taken = checksum.seal("bay 17: taken")
  first = damaged(taken, [6, 19, 47, 59, 87])
  second = damaged(taken, [2, 30, 42, 70, 82])
  third = damaged(taken, [14, 25, 53, 65, 105])
  Console.print("passes: {checksum.passes(taken)} {checksum.passes(first)}")

  repaired = mender.repair(checksum, [first, damaged(taken, [3])], 8)
  Console.print("repair: {repaired.packet == taken}, {repaired.disputed_bits} disputed")
  voted = mender.vote(checksum, [first, second, third], 8)
  Console.print("vote: {voted.packet == taken}, {voted.voted_bits} voted")

  settings = Settings { min_unspent_bits: 8, window: 5ms, vote_distance: 24, muted_gateways: [4] }
  var combiner = Combiner(checksum, settings)
  free = checksum.seal("bay 18: free")
  start = Moment.epoch()
  _ = combiner.add(1, start, first)
  _ = combiner.add(2, start + 1ms, second)
  _ = combiner.add(3, start + 2ms, third)
  _ = combiner.add(4, start + 3ms, damaged(taken, [3]))
  _ = combiner.add(1, start + 40ms, free)
  _ = combiner.add(4, start + 41ms, damaged(free, [8, 9]))

  print_outcomes(combiner.advance(start + 20ms))
  Console.print("{combiner.pending()} pending")
  print_outcomes(combiner.finish())

  for gateway, tally in combiner.tallies {
    rate = tally.bit_error_rate().map(share => share.to_fixed(3)) else "unknown"
    Console.print("{gateway}: {tally.bit_errors} wrong, rate {rate}, {tally.lost} lost")
  }
}

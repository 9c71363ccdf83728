// Three gateways hear two parking sensors, and not one of their copies is intact.
import mender { Checksum, Combiner, Outcome, Settings }

fn damaged(packet: [u8], bits: [Size]) -> List<u8> {
  var bytes = copy packet
  for bit in bits { bytes[bit / 8] ^= u8(1) << (bit % 8) }
  bytes
}

fn print_outcomes(outcomes: [Outcome]) {
  for outcome in outcomes {
    match outcome {
      :delivered(delivery) => Console.print(
        "packet {delivery.number} is \"{delivery.payload().utf8_lossy()}\", from"
          + " {delivery.sources.size} copies, with {delivery.unspent_bits} check bits unspent"
      )
      :surplus(surplus) => Console.print(
        "gateway {surplus.matched.reception.gateway} also heard packet {surplus.packet_number}"
      )
      :lost(loss) => Console.print("gateway {loss.reception.gateway} lost one: {loss.cause}")
    }
  }
}

fn main() {
  checksum = Checksum(mender.crc16_xmodem)
  var combiner = Combiner(checksum, Settings { min_unspent_bits: 8, window: 5ms })

  taken = checksum.seal("bay 17: taken")
  free = checksum.seal("bay 90: free!")
  start = Moment.epoch()
  _ = combiner.add(1, start, damaged(taken, [3, 40]))
  _ = combiner.add(1, start + 3ms, damaged(free, [12]))
  _ = combiner.add(2, start + 1ms, damaged(taken, [17, 66, 119]))
  _ = combiner.add(2, start + 3ms, damaged(free, [50, 51]))
  _ = combiner.add(3, start + 1ms, damaged(taken, [5, 6, 20, 21, 33, 34, 70, 71]))
  _ = combiner.add(3, start + 40ms, damaged(checksum.seal("bay 55: taken"), [8]))

  // A server would do this every few milliseconds, with the time less the network's longest delay.
  print_outcomes(combiner.advance(start + 20ms))
  print_outcomes(combiner.finish())

  for gateway, tally in combiner.tallies {
    Console.print(
      "gateway {gateway}: {tally.bit_errors} of {tally.bits_compared} bits wrong, {tally.lost} lost"
    )
  }
}

// Counts the wrong packets that get through when every copy is damaged within the same few bytes.
// The argument is the number of packets in each scenario.
import mender { Checksum, Settings }
import random
import ./scoring { Heard, Traffic, measure, packet_count }

const packets_per_second = 200
const window = 50ms
const packet_size = 22
const gateway_count = 4
const mean_errors = 5.0

data Transmission { sent: List<u8>, copies: List<List<u8>> }

// Every copy's errors are within the same `span` bytes.
fn transmit(edit rng: random.Rng, checksum: Checksum, span: Size) -> Transmission {
  sent = checksum.seal(rng.bytes(packet_size - checksum.size()))
  start = rng.below(packet_size - span + 1)
  var copies = List.filled(gateway_count, sent)
  for edit bytes in copies {
    for bit in 0..8 * span {
      if rng.chance(mean_errors / F64(8 * span)) { bytes[start + bit / 8] ^= u8(1) << (bit % 8) }
    }
  }

  Transmission { sent, copies }
}

// A group is bad if the packet that was sent isn't among its choices. This leaves out those that
// are refused for too many disputes, or as ambiguous.
data BadGroups { count: Int = 0, wrong: Int = 0 }

fn BadGroups.record(edit self, sent: [u8], recover: fn() -> mender.Repair fails mender.Refusal) {
  found = recover() catch refusal {
    @count += Int(refusal is :no_solution)
    return
  }

  if found.packet != sent {
    @count += 1
    @wrong += 1
  }
}

fn score(checksum: Checksum, min_unspent_bits: Size, span: Size, count: Size) {
  var rng = random.new(1), traffic = Traffic { count }, repairs = BadGroups {}, votes = BadGroups {}
  for number in 0..count {
    Transmission { sent, copies } = transmit(edit rng, checksum, span)
    repairs.record(sent, () => mender.repair(checksum, [copies[0], copies[1]], min_unspent_bits))
    votes.record(
      sent,
      () => mender.vote(checksum, [copies[0], copies[1], copies[2]], min_unspent_bits),
    )

    traffic.with_intact_copy += Int(copies.has(sent))
    sent_at = Moment.epoch() + 1s * number / packets_per_second
    for gateway, bytes in copies {
      time = sent_at + 1us * rng.below(window.micros())
      traffic.heard.push(Heard { gateway: u64(gateway), time, bytes })
    }

    _ = traffic.sent.add(sent)
  }

  traffic.heard.sort_by(heard => heard.time)
  name = "{span} bytes, CRC-{checksum.width}, {min_unspent_bits} unspent"
  Console.print("{name}, repair: wrong={repairs.wrong} bad={repairs.count}")
  Console.print("{name}, vote: wrong={votes.wrong} bad={votes.count}")
  measure("{name}, combiner", checksum, Settings { min_unspent_bits, window }, traffic)
}

fn main() -> u8 {
  count = packet_count() else {
    Log.line("usage: bursts PACKETS")
    return 2
  }

  for span in [packet_size, 6, 3] {
    for unspent in [8, 12] { score(Checksum(mender.crc16_xmodem), unspent, span, count) }
    score(Checksum(mender.crc32), 24, span, count)
  }

  0
}

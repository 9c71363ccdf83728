// Counts the wrong packets that get through when every copy is damaged within the same few bytes.
// The argument is the number of packets in each scenario.
import mender { Checksum, Settings }
import random
import ./scoring { measure, packet_count }
import ./simulation { Transmission, damage, hear_each, simulate }

const packets_per_second = 200
const window = 50ms
const packet_size = 22
const gateway_count = 4
const mean_errors = 5.0

// Every copy's errors are within the same `span` bytes.
fn draw_copies(edit rng: random.Rng, packet: [u8], span: Size) -> List<List<u8>> {
  start = rng.below(packet.size - span + 1)
  var copies = List.filled(gateway_count, copy packet)
  for edit bytes in copies {
    damage(edit rng, edit bytes[start..start + span], mean_errors)
  }

  copies
}

// A group is bad if the packet that was sent isn't among its choices. This leaves out those that
// are refused for too many disputes, or as ambiguous.
data BadGroups { count: Int = 0, wrong: Int = 0 }

fn BadGroups.record(edit self, sent: [u8], recover: fn() -> mender.Repair fails mender.Refusal) {
  found = recover() catch refusal {
    @count += Int(refusal is :no_solution)
    return
  }

  if found.packet != sent {
    @count += 1
    @wrong += 1
  }
}

fn score(checksum: Checksum, min_unspent_bits: Size, span: Size, count: Size) {
  var repairs = BadGroups {}, votes = BadGroups {}
  traffic = simulate(count, packets_per_second, (rng, _, sent_at) => {
    sent = checksum.seal(rng.bytes(packet_size - checksum.size()))
    copies = draw_copies(edit rng, sent, span)
    repairs.record(sent, () => mender.repair(checksum, [copies[0], copies[1]], min_unspent_bits))
    votes.record(
      sent,
      () => mender.vote(checksum, [copies[0], copies[1], copies[2]], min_unspent_bits),
    )

    Transmission { packet: sent, copies: hear_each(edit rng, copies, sent_at, window) }
  })

  name = "{span} bytes, CRC-{checksum.width}, {min_unspent_bits} unspent"
  Console.print("{name}, repair: wrong={repairs.wrong} bad={repairs.count}")
  Console.print("{name}, vote: wrong={votes.wrong} bad={votes.count}")
  measure("{name}, combiner", checksum, Settings { min_unspent_bits, window }, traffic)
}

fn main() -> u8 {
  count = packet_count() else {
    Log.line("usage: bursts PACKETS")
    return 2
  }

  for span in [packet_size, 6, 3] {
    for unspent in [8, 12] { score(Checksum(mender.crc16_xmodem), unspent, span, count) }
    score(Checksum(mender.crc32), 24, span, count)
  }

  0
}

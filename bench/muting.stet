// Scores a Combiner with one of four gateways muted, and with none. The argument is the number of
// packets in each scenario.
import mender { Checksum, Gateway, Settings }
import ./scoring { measure, packet_count }
import ./simulation { Traffic, Transmission, damaged, hear_each, simulate }

const packets_per_second = 200
const window = 50ms
const payload_size = 20

// The other gateways are numbered below this one, and get this many bits wrong on average.
const suspect: Gateway = 3
const usual_errors = 3.0

// It gets gateway 0's bits wrong and about one more, or else twice as many of its own.
type Fault = shared_antenna | noisy

fn simulate_site(fault: Fault, checksum: Checksum, count: Size) -> Traffic {
  simulate(count, packets_per_second, (rng, _, sent_at) => {
    packet = checksum.seal(rng.bytes(payload_size))
    var copies = List.filled_by(Int(suspect), _ => damaged(edit rng, packet, usual_errors))
    copies.push(match fault {
      :shared_antenna => damaged(edit rng, copies[0], 1.0)
      :noisy => damaged(edit rng, packet, 2.0 * usual_errors)
    })

    Transmission { packet, copies: hear_each(edit rng, copies, sent_at, window) }
  })
}

fn main() -> u8 {
  count = packet_count() else {
    Log.line("usage: muting PACKETS")
    return 2
  }

  checksum = Checksum(mender.crc16_xmodem)
  for fault in Fault.all {
    traffic = simulate_site(fault, checksum, count)
    for vote_distance in [0, 24] {
      name = "{fault.name}, {vote_distance} bits"
      settings = Settings { min_unspent_bits: 8, window, vote_distance }
      muted = Settings { ..settings, muted_gateways: [suspect] }
      measure(name, checksum, settings, copy traffic)
      measure("{name}, muted", checksum, muted, copy traffic)
    }
  }

  0
}

// Scores a Combiner on heavily damaged traffic, with voting and without. The argument is the number
// of packets in each scenario.
import mender { Checksum, Settings }
import random
import ./scoring { Heard, Traffic, measure, packet_count }

const gateway_count = 200
const packets_per_second = 200
const window = 50ms
const payload_size = 20
const bit_error_rate = 6.0 / 176.0

data Scenario {
  name: Text,

  // How many gateways hear each packet.
  fewest: Size,
  most: Size,

  // A plain payload is a sensor's number, a counter and zeros, so different sensors' look alike.
  is_plain: Bool = false,
  vote_distances: List<Size> = [0, 24],
}

fn simulate_noise(scenario: Scenario, checksum: Checksum, count: Size) -> Traffic {
  var rng = random.new(1), traffic = Traffic { count }
  for number in 0..count {
    var payload = rng.bytes(payload_size)
    if scenario.is_plain {
      payload[2..].fill(0)
      payload.store_be32(2, u32(number))
    }

    packet = checksum.seal(payload)
    sent_at = Moment.epoch() + 1s * number / packets_per_second
    first_gateway = rng.below(gateway_count)
    var has_intact_copy = false
    for step in 0..rng.between(scenario.fewest, scenario.most) {
      var bytes = copy packet
      for bit in 0..8 * bytes.size {
        if rng.chance(bit_error_rate) { bytes[bit / 8] ^= u8(1) << (bit % 8) }
      }

      has_intact_copy = has_intact_copy or bytes == packet
      traffic.heard.push(Heard {
        gateway: u64((first_gateway + step) % gateway_count),
        time: sent_at + 1us * rng.below(window.micros()),
        bytes,
      })
    }

    traffic.with_intact_copy += Int(has_intact_copy)
    _ = traffic.sent.add(packet)
  }

  traffic.heard.sort_by(heard => heard.time)
  traffic
}

fn main() -> u8 {
  count = packet_count() else {
    Log.line("usage: votes PACKETS")
    return 2
  }

  checksum = Checksum(mender.crc16_xmodem)
  for scenario in [
    Scenario { name: "3 to 5 gateways", fewest: 3, most: 5, vote_distances: [0, 12, 16, 24, 48] },
    Scenario { name: "5 to 8 gateways", fewest: 5, most: 8 },
    Scenario {
      name: "3 to 5 gateways, plain",
      fewest: 3,
      most: 5,
      is_plain: true,
      vote_distances: [0, 12, 16, 24],
    },
  ] {
    traffic = simulate_noise(scenario, checksum, count)
    for vote_distance in scenario.vote_distances {
      settings = Settings { min_unspent_bits: 8, window, vote_distance }
      measure("{scenario.name}, {vote_distance} bits", checksum, settings, copy traffic)
    }
  }

  0
}

// Scores a Combiner on heavily damaged traffic, with voting and without. The argument is the number
// of packets in each scenario.
import mender { Checksum, Settings }
import ./scoring { measure, packet_count }
import ./simulation { Heard, Traffic, Transmission, damaged, draw_payload, draw_time, simulate }

const gateway_count = 200
const packets_per_second = 200
const window = 50ms
const payload_size = 20
const mean_errors = 6.0

data Scenario {
  name: Text,

  // How many gateways hear each packet.
  fewest: Size,
  most: Size,
  is_plain: Bool = false,
  vote_distances: List<Size> = [0, 24],
}

fn simulate_noise(scenario: Scenario, checksum: Checksum, count: Size) -> Traffic {
  simulate(count, packets_per_second, (rng, number, sent_at) => {
    packet = checksum.seal(draw_payload(edit rng, payload_size, scenario.is_plain, number))
    first_gateway = rng.below(gateway_count)
    copies = List.filled_by(rng.between(scenario.fewest, scenario.most), step => {
      bytes = damaged(edit rng, packet, mean_errors)
      time = draw_time(edit rng, sent_at, window)
      Heard { gateway: u64((first_gateway + step) % gateway_count), time, bytes }
    })

    Transmission { packet, copies }
  })
}

fn main() -> u8 {
  count = packet_count() else {
    Log.line("usage: votes PACKETS")
    return 2
  }

  checksum = Checksum(mender.crc16_xmodem)
  for scenario in [
    Scenario { name: "3 to 5 gateways", fewest: 3, most: 5, vote_distances: [0, 12, 16, 24, 48] },
    Scenario { name: "5 to 8 gateways", fewest: 5, most: 8 },
    Scenario {
      name: "3 to 5 gateways, plain",
      fewest: 3,
      most: 5,
      is_plain: true,
      vote_distances: [0, 12, 16, 24],
    },
  ] {
    traffic = simulate_noise(scenario, checksum, count)
    for vote_distance in scenario.vote_distances {
      settings = Settings { min_unspent_bits: 8, window, vote_distance }
      measure("{scenario.name}, {vote_distance} bits", checksum, settings, copy traffic)
    }
  }

  0
}

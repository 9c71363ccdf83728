// Simulates a city's parking sensors, times a Combiner on what its gateways hear, and compares the
// deliveries with what was sent. The argument is the number of packets in each scenario.
import mender { Checksum, CrcModel, Settings }
import ./scoring { measure, packet_count }
import ./simulation { Heard, Traffic, Transmission, draw_payload, simulate }

const gateway_count = 200
const packets_per_second = 5000

// Each packet reaches from one to five neighboring gateways, which each get up to this many bits
// wrong. One copy in ten is intact.
const max_errors = 5

const usual = Settings { min_unspent_bits: 8, window: 2ms }

data Scenario {
  name: Text,
  model: CrcModel = mender.crc16_xmodem,
  settings: Settings = usual,
  payload_size: Size = 20,
  is_plain: Bool = false,
}

fn simulate_city(scenario: Scenario, checksum: Checksum, count: Size) -> Traffic {
  simulate(count, packets_per_second, (rng, number, sent_at) => {
    packet = checksum.seal(draw_payload(edit rng, scenario.payload_size, scenario.is_plain, number))
    first_gateway = rng.below(gateway_count)
    copies = List.filled_by(rng.between(1, 5), step => {
      var bytes = copy packet
      for _ in 0..if rng.chance(0.1) { 0 } else { rng.between(1, max_errors) } {
        bytes[rng.below(bytes.size)] ^= u8(1) << rng.below(8)
      }

      time = sent_at + scenario.settings.window * rng.below(100) / 100
      Heard { gateway: u64((first_gateway + step) % gateway_count), time, bytes }
    })

    Transmission { packet, copies }
  })
}

fn main() -> u8 {
  count = packet_count() else {
    Log.line("usage: bench PACKETS")
    return 2
  }

  wide = Settings { min_unspent_bits: 8, window: 200ms }
  strong = Settings { min_unspent_bits: 16, window: 2ms }
  lenient = Settings { ..strong, max_distance: 16 }
  for scenario in [
    Scenario { name: "crc16" },
    Scenario { name: "crc16, 255 bytes", payload_size: 253 },
    Scenario { name: "crc16, 200 ms window", settings: wide },
    Scenario { name: "crc16, plain", is_plain: true },
    Scenario { name: "crc16, plain, 200 ms window", is_plain: true, settings: wide },
    Scenario { name: "crc32", model: mender.crc32, settings: strong },
    Scenario { name: "crc32, 16 bits apart", model: mender.crc32, settings: lenient },
    Scenario { name: "crc32, plain", model: mender.crc32, settings: strong, is_plain: true },
    Scenario { name: "crc32, plain, 8 unspent", model: mender.crc32, is_plain: true },
    Scenario { name: "crc16, 6 bits apart", settings: Settings { ..usual, max_distance: 6 } },
    Scenario { name: "crc16, 4 bits apart", settings: Settings { ..usual, max_distance: 4 } },
  ] {
    checksum = Checksum(scenario.model)
    measure(scenario.name, checksum, scenario.settings, simulate_city(scenario, checksum, count))
  }

  0
}

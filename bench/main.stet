// Simulates a city's parking sensors, times a Combiner on what its gateways hear, and compares the
// deliveries with what was sent. The argument is the number of packets in each scenario.
import mender { Checksum, CrcModel, Settings }
import random
import ./scoring { Heard, Traffic, measure, packet_count }

const gateway_count = 200
const packets_per_second = 5000

// Each packet reaches from one to five neighboring gateways, which each get up to this many bits
// wrong. One copy in ten is intact.
const max_errors = 5

const usual = Settings { min_unspent_bits: 8, window: 2ms }

data Scenario {
  name: Text,
  model: CrcModel = mender.crc16_xmodem,
  settings: Settings = usual,
  payload_size: Size = 20,

  // A plain payload is a sensor's number, a counter and zeros, so different sensors' look alike.
  is_plain: Bool = false,
}

fn simulate_city(scenario: Scenario, checksum: Checksum, count: Size) -> Traffic {
  var rng = random.new(1), traffic = Traffic { count }
  for number in 0..count {
    var payload = rng.bytes(scenario.payload_size)
    if scenario.is_plain {
      payload[2..].fill(0)
      payload.store_be32(2, u32(number))
    }

    packet = checksum.seal(payload)
    sent_at = Moment.epoch() + 1s * number / packets_per_second
    first_gateway = rng.below(gateway_count)
    var has_intact_copy = false
    for step in 0..rng.between(1, 5) {
      var bytes = copy packet
      for _ in 0..if rng.chance(0.1) { 0 } else { rng.between(1, max_errors) } {
        bytes[rng.below(bytes.size)] ^= u8(1) << rng.below(8)
      }

      has_intact_copy = has_intact_copy or bytes == packet
      traffic.heard.push(Heard {
        gateway: u64((first_gateway + step) % gateway_count),
        time: sent_at + scenario.settings.window * rng.below(100) / 100,
        bytes,
      })
    }

    traffic.with_intact_copy += Int(has_intact_copy)
    _ = traffic.sent.add(packet)
  }

  traffic.heard.sort_by(heard => heard.time)
  traffic
}

fn main() -> u8 {
  count = packet_count() else {
    Log.line("usage: bench PACKETS")
    return 2
  }

  wide = Settings { min_unspent_bits: 8, window: 200ms }
  strong = Settings { min_unspent_bits: 16, window: 2ms }
  lenient = Settings { ..strong, max_distance: 16 }
  for scenario in [
    Scenario { name: "crc16" },
    Scenario { name: "crc16, 255 bytes", payload_size: 253 },
    Scenario { name: "crc16, 200 ms window", settings: wide },
    Scenario { name: "crc16, plain", is_plain: true },
    Scenario { name: "crc16, plain, 200 ms window", is_plain: true, settings: wide },
    Scenario { name: "crc32", model: mender.crc32, settings: strong },
    Scenario { name: "crc32, 16 bits apart", model: mender.crc32, settings: lenient },
    Scenario { name: "crc32, plain", model: mender.crc32, settings: strong, is_plain: true },
    Scenario { name: "crc32, plain, 8 unspent", model: mender.crc32, is_plain: true },
    Scenario { name: "crc16, 6 bits apart", settings: Settings { ..usual, max_distance: 6 } },
    Scenario { name: "crc16, 4 bits apart", settings: Settings { ..usual, max_distance: 4 } },
  ] {
    checksum = Checksum(scenario.model)
    measure(scenario.name, checksum, scenario.settings, simulate_city(scenario, checksum, count))
  }

  0
}

// Simulates a city's parking sensors, times a Combiner on what its gateways hear, and compares the
// deliveries with what was sent. The argument is the number of packets in each scenario.
import mender { Checksum, Combiner, CrcModel, Gateway, Settings }
import random

const gateway_count = 200
const packets_per_second = 5000

// Each packet reaches from one to five neighboring gateways, which each get up to this many bits
// wrong. One copy in ten is intact.
const max_errors = 5

data Scenario {
  name: Text,
  model: CrcModel = mender.crc16_xmodem,
  settings: Settings = Settings { min_unspent_bits: 8, window: 2ms },
  payload_size: Size = 20,

  // A plain payload is a sensor's number, a counter and zeros, so different sensors' look alike.
  is_plain: Bool = false,
}

data Heard { gateway: Gateway, time: Moment, bytes: List<u8> }

data Traffic {
  sent: Set<List<u8>> = Set(),
  heard: List<Heard> = [],

  // How many packets had an intact copy, which is all that a plain receiver would deliver.
  with_intact_copy: Int = 0,
}

fn simulate_city(scenario: Scenario, checksum: Checksum, count: Size) -> Traffic {
  var rng = random.new(1), traffic = Traffic {}
  for number in 0..count {
    var payload = rng.bytes(scenario.payload_size)
    if scenario.is_plain {
      payload[2..].fill(0)
      payload.store_be32(2, u32(number))
    }

    packet = checksum.seal(payload)
    sent_at = Moment.epoch() + 1s * number / packets_per_second
    first_gateway = rng.below(gateway_count)
    var has_intact_copy = false
    for step in 0..rng.between(1, 5) {
      var bytes = copy packet
      for _ in 0..if rng.chance(0.1) { 0 } else { rng.between(1, max_errors) } {
        bytes[rng.below(bytes.size)] ^= u8(1) << rng.below(8)
      }

      has_intact_copy = has_intact_copy or bytes == packet
      traffic.heard.push(Heard {
        gateway: u64((first_gateway + step) % gateway_count),
        time: sent_at + scenario.settings.window * rng.below(100) / 100,
        bytes,
      })
    }

    traffic.with_intact_copy += Int(has_intact_copy)
    _ = traffic.sent.add(packet)
  }

  traffic.heard.sort_by(heard => heard.time)
  traffic
}

fn percent(part: Int, whole: Int) -> Text { (100.0 * F64(part) / F64(whole)).to_fixed(2) }

fn measure(scenario: Scenario, count: Size) {
  checksum = Checksum(scenario.model)
  Traffic { sent, heard, with_intact_copy } = take simulate_city(scenario, checksum, count)
  var combiner = Combiner(checksum, scenario.settings), packets = List<List<u8>>()
  start = Clock.monotonic()
  for reception in take heard {
    keep_packets(combiner.advance(reception.time), edit packets)
    _ = combiner.add(reception.gateway, reception.time, reception.bytes)
  }

  keep_packets(combiner.finish(), edit packets)
  seconds = (Clock.monotonic() - start).float_seconds()

  right = packets.filter(packet => sent.has(packet))
  recovered = Set.of(right).size
  Console.print(
    "{scenario.name}: per_second={(F64(count) / seconds).to_fixed(0)}"
      + " intact={percent(with_intact_copy, count)}% recovered={percent(recovered, count)}%"
      + " wrong={packets.size - right.size} repeated={right.size - recovered}"
  )
}

fn keep_packets(take outcomes: List<mender.Outcome>, edit packets: List<List<u8>>) {
  for outcome in take outcomes {
    if take outcome is :delivered(delivery) { packets.push(delivery.packet) }
  }
}

fn main() -> u8 {
  args = Env.args()
  count = if args is [arg] { arg.to_int() } else { none }
  if count is not some(1..=100_000_000) {
    Log.line("usage: bench PACKETS")
    return 2
  }

  wide = Settings { min_unspent_bits: 8, window: 200ms }
  strong = Settings { min_unspent_bits: 16, window: 2ms }
  lenient = Settings { ..strong, max_distance: 16 }
  for scenario in [
    Scenario { name: "crc16" },
    Scenario { name: "crc16, 255 bytes", payload_size: 253 },
    Scenario { name: "crc16, 200 ms window", settings: wide },
    Scenario { name: "crc16, plain", is_plain: true },
    Scenario { name: "crc16, plain, 200 ms window", is_plain: true, settings: wide },
    Scenario { name: "crc32", model: mender.crc32, settings: strong },
    Scenario { name: "crc32, 16 bits apart", model: mender.crc32, settings: lenient },
    Scenario { name: "crc32, plain", model: mender.crc32, settings: strong, is_plain: true },
    Scenario { name: "crc32, plain, 8 unspent", model: mender.crc32, is_plain: true },
  ] {
    measure(scenario, count else never)
  }

  0
}

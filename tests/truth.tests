// Compares what a Combiner reports with what a city's sensors really sent. The settings are left at
// their defaults, and the payloads aren't encrypted, so different sensors' packets look alike.
import mender { Checksum, Combiner, Gateway, Matched, Settings }
import random
import ../core/plain
import ./helpers { Heard, fed }

const packet_count = 1000

// Each reception is a copy of the packet at the same index in `sent`.
data City { heard: List<Heard> = [], sent: List<List<u8>> = [] }

fn draw_city(seed: u32, checksum: Checksum, window: Duration, spacing: Duration) -> City {
  var rng = random.new(seed), city = City {}
  for number in 0..packet_count {
    // A sensor's number, a counter, a status and zeros.
    var payload = List.filled(20, u8(0))
    payload.store_be32(0, u32(rng.below(50_000)))
    payload.store_be16(4, u16(rng.below(1000)))
    payload[6] = u8(rng.below(4))

    sent = checksum.seal(payload)
    first_gateway = rng.below(200)
    for step in 0..rng.between(1, 5) {
      error_count = if rng.chance(0.1) { 0 } else { rng.between(1, 5) }
      city.heard.push(
        (
          u64(first_gateway + step),
          spacing * number + window * rng.below(100) / 100,
          plain.flipped(sent, List.filled_by(error_count, _ => rng.below(8 * sent.size))),
        )
      )
      city.sent.push(sent)
    }
  }

  city
}

data Score {
  recovered: Int,

  // The receptions that were reported as copies of a packet that they didn't come from.
  misplaced: Int,

  // What the tallies say, and the bits that the same receptions really got wrong.
  tallied_errors: Int,
  true_errors: Int,
}

fn score(checksum: Checksum, settings: Settings, city: City) -> Score {
  var combiner = fed(city.heard, settings, checksum)
  var packets = List<List<u8>>(), matches = List<(Matched, Int)>()
  for outcome in combiner.finish() {
    match outcome {
      :delivered(delivery) => {
        packets.push(delivery.packet)
        for source in delivery.sources { matches.push((source, delivery.number)) }
      }
      :surplus(surplus) => matches.push((surplus.matched, surplus.packet_number))
      :lost(_) => {}
    }
  }

  var misplaced = 0, true_errors = 0
  for (matched, number) in matches {
    (_, _, bytes) = city.heard[matched.reception.id]
    sent = city.sent[matched.reception.id]
    misplaced += Int(sent != packets[number])
    for at, byte in bytes { true_errors += (byte ^ sent[at]).count_ones() }
  }

  Score {
    recovered: Set.of(packets).intersection(Set.of(city.sent)).size,
    misplaced,
    tallied_errors: combiner.tallies.values().sum(tally => tally.bit_errors),
    true_errors,
  }
}

test "other sensors' traffic costs next to no packets, and leaves the tallies true" (seed: u32) {
  set_time_limit(120s)
  checksum = Checksum([mender.crc16_xmodem, mender.crc24_ble, mender.crc32][seed % 3])
  window = [2ms, 200ms][seed % 2]
  settings = Settings { min_unspent_bits: 8, window }

  // The same receptions come at 5,000 packets a second, and then with each packet by itself.
  crowded = score(checksum, settings, draw_city(seed, checksum, window, spacing: 200us))
  alone = score(checksum, settings, draw_city(seed, checksum, window, spacing: 1s))
  expect alone.recovered >= packet_count * 70 / 100
  expect crowded.recovered >= alone.recovered - packet_count / 100
  expect crowded.misplaced <= packet_count / 50
  expect (crowded.tallied_errors - crowded.true_errors).abs() <= crowded.true_errors / 100
}

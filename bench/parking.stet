// Streams a city's parking traffic through one Combiner, as a network server would, and times it.
// The argument is the number of packets. It prints a digest of every outcome and tally, so that two
// builds can be compared, and logs the time that it spent outside the simulation.
import mender { Checksum, Combiner, Gateway, Matched, Outcome, Reception, Settings }
import random
import ./simulation { Heard }

const sensor_count = 50_000
const gateway_count = 200
const window = 200ms
const max_delay = 300ms

// The server advances once a tick.
const tick = 10ms
const ticks_per_second = 100
const packets_per_tick = 50

// A copy arrives fewer than this many ticks after its packet was sent.
const max_ticks_in_flight = 52

data Sensor { size: u8, is_encrypted: Bool, first_gateway: u8, counter: u16 }

type City {
  rng: random.Rng,
  checksum: Checksum,
  sensors: List<Sensor>,

  // The copies that are on their way to the server, by the tick in which they'll arrive.
  in_flight: List<List<Heard>>,
}

fn City.new(take checksum: Checksum) -> City {
  var rng = random.new(1)
  sensors = List.filled_by(sensor_count, _ => Sensor {
    size: if rng.chance(0.7) { 22 } else { u8(rng.between(12, 51)) },
    is_encrypted: rng.chance(0.5),
    first_gateway: u8(rng.below(gateway_count)),
    counter: u16(rng.below(1000)),
  })

  City { rng, checksum, sensors, in_flight: List.filled(max_ticks_in_flight, []) }
}

fn City.next_packet(edit self, number: Size) -> List<u8> {
  edit sensor = @sensors[number]
  payload_size = sensor.size - @checksum.size()
  if sensor.is_encrypted { return @checksum.seal(@rng.bytes(payload_size)) }

  sensor.counter = sensor.counter +% 1
  var payload = List.filled(payload_size, u8(0))
  payload.store_be32(0, u32(number))
  payload.store_be16(4, sensor.counter)
  payload[6] = u8(@rng.below(4))
  @checksum.seal(payload)
}

fn City.send(edit self, since_start: Duration) {
  number = @rng.below(sensor_count)
  packet = @next_packet(number)
  for step in 0..@rng.between(1, 8) {
    var bytes = copy packet
    errors = if @rng.chance(0.1) { 0 } else { @rng.between(1, 6) }
    var flipped = 0
    while flipped < errors {
      (at, bit) = (@rng.below(bytes.size), u8(1) << @rng.below(8))
      if (bytes[at] ^ packet[at]) & bit != 0 { continue }
      bytes[at] ^= bit
      flipped += 1
    }

    heard = since_start + 1us * @rng.below(window.micros())
    arrival = heard + 1us * @rng.below(max_delay.micros())
    @in_flight[arrival.micros() / tick.micros() % max_ticks_in_flight].push(Heard {
      gateway: u64((@sensors[number].first_gateway + step) % gateway_count),
      time: Moment.epoch() + heard,
      bytes,
    })
  }
}

data Report { delivered: Int = 0, surplus: Int = 0, lost: Int = 0, digest: u64 = 0 }

fn Report.mix(edit self, value: Int) {
  @digest = (@digest.rotate_left(23) ^ u64.wrap(value)) *% 0x9e37_79b9_7f4a_7c15
}

fn fingerprint(heard: Reception) -> Int {
  heard.id ^ heard.time.micros() ^ Int.wrap(heard.gateway <<% 40) ^ (heard.bytes.size <<% 50)
}

fn Report.read_match(edit self, matched: Matched) {
  @mix(fingerprint(matched.reception) ^ (matched.bit_errors <<% 56))
}

fn Report.read_outcomes(edit self, outcomes: [Outcome]) {
  for outcome in outcomes {
    match outcome {
      :delivered(delivery) => {
        @delivered += 1
        @mix(delivery.number ^ delivery.time.micros() ^ (delivery.unspent_bits <<% 56))
        @mix(Int.wrap(delivery.payload().load_le64(0)))
        for source in delivery.sources { @read_match(source) }
      }
      :surplus(surplus) => {
        @surplus += 1
        @mix(surplus.packet_number)
        @read_match(surplus.matched)
      }
      :lost(loss) => {
        @lost += 1
        @mix(fingerprint(loss.reception))
        if loss.cause is :refused(refusal) { @mix(refusal.name.size) }
      }
    }
  }
}

fn Report.read_tallies(edit self, combiner: Combiner) {
  for gateway, tally in combiner.tallies {
    for count in [tally.intact, tally.damaged, tally.lost, tally.bits_compared, tally.bit_errors] {
      @mix(Int.wrap(gateway) ^ count)
    }
  }

  @mix(combiner.pending())
}

fn main() -> u8 {
  args = Env.args()
  some(count) = (if args is [arg] { arg.to_int() } else { none }) else {
    Log.line("usage: parking PACKETS")
    return 2
  }

  checksum = Checksum(mender.crc16_xmodem)
  var city = City(checksum), report = Report {}, spent = 0s
  var combiner = Combiner(checksum, Settings { min_unspent_bits: 8, window })
  for now in 0..count.ceil_div(packets_per_tick) + max_ticks_in_flight {
    for number in now * packets_per_tick..min((now + 1) * packets_per_tick, count) {
      city.send(tick * number / packets_per_tick)
    }

    var arrived = city.in_flight[now % max_ticks_in_flight].take()
    city.rng.shuffle(edit arrived)

    start = Clock.monotonic()
    for heard in take arrived { _ = combiner.add(heard.gateway, heard.time, heard.bytes) }
    report.read_outcomes(combiner.advance(Moment.epoch() + tick * (now + 1) - max_delay))
    if now % ticks_per_second == 0 { report.read_tallies(combiner) }
    spent += Clock.monotonic() - start
  }

  start = Clock.monotonic()
  report.read_outcomes(combiner.finish())
  report.read_tallies(combiner)
  spent += Clock.monotonic() - start

  Console.print(
    "delivered={report.delivered} surplus={report.surplus} lost={report.lost}"
      + " digest={report.digest.hex(16)}"
  )

  Log.line("{spent.ms()} ms in the combiner")
  0
}

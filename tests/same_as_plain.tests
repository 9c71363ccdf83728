// Makes the same calls on a Combiner and on the plain one, and compares all that they return.
import mender { Checksum, Combiner, CrcModel, Gateway, Rejected, Settings }
import random
import ../core/plain
import ./plain_combiner { PlainCombiner }

const crc8 = CrcModel { ..mender.crc16_xmodem, width: 8, polynomial: 0x07 }

// Times are in microseconds.
data Traffic {
  model: CrcModel = mender.crc16_xmodem,
  settings: Settings,
  packet_count: Size,
  payload_sizes: List<Size>,

  // Each payload has one of these chances that a byte is random, and isn't 0.
  densities: List<F64> = [0.2, 1.0],
  max_errors: Size = 6,
  intact_share: F64 = 0.1,
  gateways: List<Gateway>,
  start: Int = 0,
  duration: Size,

  // Timestamps are multiples of this, so a coarse one gives ties.
  precision: Size = 1,
  max_delay: Size,
  receptions_per_advance: Size,
}

data Arrival { at: Int, gateway: Gateway, time: Moment, bytes: List<u8> }

fn moment(micros: Int) -> Moment { Moment.epoch() + 1us * micros }

fn one_of<T: Copy>(edit rng: random.Rng, items: [T]) -> T { items[rng.below(items.size)] }

fn draw_arrivals(edit rng: random.Rng, traffic: Traffic) -> List<Arrival> {
  var arrivals = List<Arrival>(), payload = List<u8>()
  for _ in 0..traffic.packet_count {
    if payload.is_empty() or rng.chance(0.8) {
      density = one_of(edit rng, traffic.densities)
      payload = List.filled_by(one_of(edit rng, traffic.payload_sizes), _ => {
        if rng.chance(density) { u8(rng.below(256)) } else { 0 }
      })
    } else {
      // The last packet is sent again, or one that's much like it.
      payload[0] ^= u8(rng.below(4))
    }

    packet = plain.seal(traffic.model, payload)
    sent = traffic.start + rng.between(0, traffic.duration)
    for _ in 0..rng.between(1, 8) {
      error_count = if rng.chance(traffic.intact_share) {
        0
      } else {
        rng.between(1, traffic.max_errors)
      }

      errors = List.filled_by(error_count, _ => rng.below(packet.size * 8))
      heard = sent + rng.between(0, traffic.settings.window.micros())
      time = heard - heard.floor_mod(traffic.precision)

      // A few gateways' clocks are far off.
      skew = if rng.chance(0.02) { rng.between(-1_000_000, 100_000_000) } else { 0 }
      arrival = Arrival {
        at: time + rng.between(0, traffic.max_delay),
        gateway: one_of(edit rng, traffic.gateways),
        time: moment(time + skew),
        bytes: plain.flipped(packet, errors),
      }

      arrivals.push(arrival)

      // Some are forwarded again, which may be too late.
      while rng.chance(0.1) {
        arrivals.push(Arrival { ..arrival, at: arrival.at + rng.between(0, traffic.max_delay) })
      }
    }
  }

  arrivals.sorted_by(arrival => arrival.at)
}

type Answer = accepted(Size) | rejected(Rejected)

fn answer(add: fn() -> Size fails Rejected) -> Answer {
  id = add() catch reason { return :rejected(reason) }
  :accepted(id)
}

fn compare(edit rng: random.Rng, traffic: Traffic) {
  checksum = Checksum(traffic.model)
  var fast = Combiner(checksum, traffic.settings)
  var slow = PlainCombiner { checksum, settings: traffic.settings }
  for Arrival { at, gateway, time, bytes } in draw_arrivals(edit rng, traffic) {
    if rng.below(traffic.receptions_per_advance) == 0 {
      horizon = moment(at - traffic.max_delay)
      expect fast.advance(horizon) == slow.advance(horizon)
      expect fast.pending() == slow.pending()
      expect fast.tallies.entry_list() == slow.tallies.entry_list()
    }

    expect answer(() => fast.add(gateway, time, bytes))
      == answer(() => slow.add(gateway, time, bytes))
  }

  expect fast.finish() == slow.advance(Moment.epoch() + 1_000_000h)
  expect fast.pending() == 0
  expect fast.tallies.entry_list() == slow.tallies.entry_list()
}

fn draw_traffic(edit rng: random.Rng, packet_count: Size) -> Traffic {
  model = one_of(edit rng, [crc8, mender.crc16_xmodem, mender.crc24_ble, mender.crc32])
  window = one_of(edit rng, [0, 3, 2000, 200_000, 10_000_000])
  Traffic {
    model,
    settings: Settings {
      min_unspent_bits: one_of(edit rng, [model.width / 2, rng.between(0, model.width)]),
      window: 1us * window,
      max_distance: one_of(edit rng, [8, 16, rng.below(40), 300]),
    },
    packet_count,
    payload_sizes: List.filled_by(rng.between(1, 3), _ => {
      rng.below(one_of(edit rng, [4, 30, 80, 300]))
    }),
    densities: List.filled_by(2, _ => one_of(edit rng, [0.05, 0.3, 0.6, 1.0])),
    max_errors: one_of(edit rng, [2, 6, 20]),
    gateways: List.filled_by(one_of(edit rng, [3, 20, 500]), _ => rng.next() >> rng.below(64)),
    start: one_of(edit rng, [0, -window, 1_800_000_000_000_000]),
    duration: (window + 1) * one_of(edit rng, [0, 1, 4, 50]),
    precision: one_of(edit rng, [1, 1, 1000]),
    max_delay: one_of(edit rng, [0, window, 300_000, 5_000_000]),
    receptions_per_advance: one_of(edit rng, [1, 20, 1000]),
  }
}

test "any kind of traffic gives the plain combiner's outcomes" (seed: u32) {
  var rng = random.new(seed)
  compare(edit rng, draw_traffic(edit rng, packet_count: rng.below(40)))
}

test "so does traffic that's long and crowded" {
  set_time_limit(120s)
  var rng = random.new(each(0..24))
  compare(edit rng, draw_traffic(edit rng, packet_count: 400))
}

fn with_voting(edit rng: random.Rng, traffic: Traffic) -> Traffic {
  vote_distance = one_of(edit rng, [12, 24, 40, rng.between(1, 40), 300])
  Traffic {
    ..traffic,
    settings: Settings { ..traffic.settings, vote_distance },
    max_errors: one_of(edit rng, [6, 12, 20]),
    intact_share: one_of(edit rng, [0.01, 0.1]),
  }
}

test "so does any kind of traffic, with voting" (seed: u32) {
  var rng = random.new(seed)
  traffic = draw_traffic(edit rng, packet_count: rng.below(40))
  compare(edit rng, with_voting(edit rng, traffic))
}

test "so does long and crowded traffic, with voting" {
  set_time_limit(120s)
  var rng = random.new(each(0..24))
  traffic = draw_traffic(edit rng, packet_count: 400)
  compare(edit rng, with_voting(edit rng, traffic))
}

fn with_muting(edit rng: random.Rng, traffic: Traffic) -> Traffic {
  share = one_of(edit rng, [0.1, 0.5, 0.9])
  var muted = if rng.chance(0.5) { with_voting(edit rng, traffic) } else { traffic }
  muted.settings.muted_gateways = traffic.gateways.filter(_ => rng.chance(share))
  muted.intact_share = one_of(edit rng, [0.01, 0.1, 0.5])
  muted
}

test "so does any kind of traffic, with muted gateways" (seed: u32) {
  var rng = random.new(seed)
  traffic = draw_traffic(edit rng, packet_count: rng.below(40))
  compare(edit rng, with_muting(edit rng, traffic))
}

test "so does long and crowded traffic, with muted gateways" {
  set_time_limit(120s)
  var rng = random.new(each(0..24))
  traffic = draw_traffic(edit rng, packet_count: 400)
  compare(edit rng, with_muting(edit rng, traffic))
}

test "so does parking traffic" {
  set_time_limit(120s)
  var rng = random.new(1)
  compare(edit rng, Traffic {
    settings: Settings { min_unspent_bits: 8, window: 200ms, max_distance: each(8, 16) },
    packet_count: 1500,
    payload_sizes: [20, 20, 20, 20, 20, 10, 36, 49],
    gateways: List.filled_by(200, number => u64(number)),
    duration: 1_000_000,
    max_delay: 300_000,
    receptions_per_advance: 60,
  })
}

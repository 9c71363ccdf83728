// Draws the packets that sensors send, and the damaged copies that gateways hear. The figures in
// README.md and test/ depend on the order in which the random numbers are drawn.
import mender { Gateway }
import random { Rng }

pub data Heard { gateway: Gateway, time: Moment, bytes: List<u8> }
pub data Transmission { packet: List<u8>, copies: List<Heard> }

pub data Traffic {
  count: Size,
  sent: Set<List<u8>> = Set(),

  // These are in order of time.
  heard: List<Heard> = [],

  // How many packets had an intact copy, which is all that a plain receiver would deliver.
  with_intact_copy: Int = 0,
}

// Sends packets at a steady rate. `transmit` draws each one, from its number and when it's sent.
pub fn simulate(
  count: Size,
  packets_per_second: Size,
  transmit: fn(edit Rng, Size, Moment) -> Transmission,
) -> Traffic {
  var rng = random.new(1), traffic = Traffic { count }
  for number in 0..count {
    sent_at = Moment.epoch() + 1s * number / packets_per_second
    Transmission { packet, copies } = take transmit(edit rng, number, sent_at)
    traffic.with_intact_copy += Int(copies.any(heard => heard.bytes == packet))
    traffic.heard.append(copies)
    _ = traffic.sent.add(packet)
  }

  traffic.heard.sort_by(heard => heard.time)
  traffic
}

// A plain payload is a sensor's number, a counter and zeros, so different sensors' look alike.
pub fn draw_payload(edit rng: Rng, size: Size, is_plain: Bool, counter: Size) -> List<u8> {
  var payload = rng.bytes(size)
  if is_plain {
    payload[2..].fill(0)
    payload.store_be32(2, u32(counter))
  }

  payload
}

// Gives each bit the same chance of being flipped.
pub fn damage(edit rng: Rng, edit bytes: [u8], mean_errors: F64) {
  bits = 8 * bytes.size
  for bit in 0..bits {
    if rng.chance(mean_errors / F64(bits)) { bytes[bit / 8] ^= u8(1) << (bit % 8) }
  }
}

pub fn damaged(edit rng: Rng, take bytes: List<u8>, mean_errors: F64) -> List<u8> {
  damage(edit rng, edit bytes, mean_errors)
  bytes
}

pub fn draw_time(edit rng: Rng, sent_at: Moment, window: Duration) -> Moment {
  sent_at + 1us * rng.below(window.micros())
}

// Gateways 0, 1 and so on each hear one of the copies.
pub fn hear_each(
  edit rng: Rng,
  copies: [List<u8>],
  sent_at: Moment,
  window: Duration,
) -> List<Heard> {
  List.filled_by(copies.size, index => Heard {
    gateway: u64(index),
    time: draw_time(edit rng, sent_at, window),
    bytes: copies[index],
  })
}

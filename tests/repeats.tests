// A gateway forwards a reception again when its acknowledgment goes missing.
import codec
import mender { Checksum, Combiner, Gateway, Outcome, Settings }
import random
import ../core/plain

const crc16 = Checksum(mender.crc16_xmodem)
const settings = Settings { min_unspent_bits: 8, window: 5ms }

data Heard { gateway: Gateway, time: Moment, bytes: List<u8> }

fn heard(gateway: Gateway, ms: Int, hex: Str) -> Heard {
  Heard { gateway, time: Moment.from_ms(ms), bytes: codec.from_hex(hex) else panic("not hex") }
}

// "bay 17: taken", and then three copies of it with 1, 3 and 6 wrong bits.
const intact = heard(1, 0, "6261792031373a2074616b656e1d56")
const a = heard(1, 0, "6261792030373a2074616b656e1d56")
const b = heard(2, 1, "6261692031373a2070616b656e1d5e")
const c = heard(3, 2, "6361792030373b2074617b676f1d56")

fn forward(edit combiner: Combiner, reception: Heard) -> Size {
  combiner.add(reception.gateway, reception.time, reception.bytes)
}

fn packets_in(outcomes: [Outcome]) -> List<List<u8>> {
  outcomes.filter_map(outcome => {
    if outcome is :delivered(delivery) { delivery.packet } else { none }
  })
}

test "a reception that's forwarded twice gives no packet that nobody sent" {
  var combiner = Combiner(crc16, settings)
  for reception in [a, a, b, c] {
    _ = forward(edit combiner, reception) catch _ { continue }
  }

  expect packets_in(combiner.finish()) == [intact.bytes]
}

// Some clocks are coarse, stuck or far ahead, and some packets are too long to be kept in place.
fn draw_receptions(edit rng: random.Rng, now: Moment) -> List<Heard> {
  packet = crc16.seal(rng.bytes(rng.below(40)))
  spread = [1, 4, 5000, 3_000_000][rng.below(4)]
  List.filled_by(rng.between(1, 5), _ => Heard {
    gateway: u64(rng.below(4)),
    time: now + 1us * rng.below(spread),
    bytes: plain.flipped(packet, List.filled_by(rng.below(4), _ => rng.below(8 * packet.size))),
  })
}

test "forwarding receptions again changes no id, outcome or tally" (seed: u32) {
  var rng = random.new(seed), now = Moment.epoch(), forwarded = List<Heard>()
  var once = Combiner(crc16, settings), often = Combiner(crc16, settings)
  for _ in 0..rng.below(40) {
    for reception in draw_receptions(edit rng, now) {
      if not forwarded.has(reception) {
        expect forward(edit often, reception) == forward(edit once, reception)
        forwarded.push(reception)
      }

      while rng.chance(0.5) {
        _ = forward(edit often, forwarded[rng.below(forwarded.size)]) catch _ { continue }
      }
    }

    if rng.chance(0.3) {
      now += 1us * rng.below([2, 2000, 2_000_000][rng.below(3)])
      expect often.advance(now) == once.advance(now)
    }

    expect often.pending() == once.pending()
  }

  expect often.finish() == once.finish()
  expect often.tallies == once.tallies
}

// A gateway forwards a reception again when its acknowledgment goes missing.
import mender { Checksum, Combiner, Gateway, Outcome, Settings, Tally }
import random
import ../core/plain
import ../core/samples { crc16, free_18, taken }
import ./helpers { Heard, at, forward, usual }

const intact: Heard = (1, 0ms, taken)

// The closest copy is repaired with its partner. It shares an error with the furthest, so its
// repeat would be repaired with that one into a packet that nobody sent.
const closest: Heard = (1, 0ms, plain.flipped(taken, [32]))
const partner: Heard = (2, 1ms, plain.flipped(taken, [20, 66, 115]))
const furthest: Heard = (3, 2ms, plain.flipped(taken, [0, 32, 48, 84, 89, 96]))

fn packets_in(outcomes: [Outcome]) -> List<List<u8>> {
  outcomes.filter_map(outcome => {
    if outcome is :delivered(delivery) { delivery.packet } else { none }
  })
}

test "a reception that's forwarded twice gives no packet that nobody sent" {
  var combiner = Combiner(crc16, usual)
  for reception in [closest, closest, partner, furthest] {
    _ = forward(edit combiner, reception) catch :repeated { continue }
  }

  expect packets_in(combiner.finish()) == [taken]
}

const tallies_of_copies = Map.of_pairs([
  (Gateway(1), Tally { damaged: 1, bits_compared: 120, bit_errors: 1 }),
  (Gateway(2), Tally { damaged: 1, bits_compared: 120, bit_errors: 3 }),
  (Gateway(3), Tally { damaged: 1, bits_compared: 120, bit_errors: 6 }),
])

test "a repeat gets no id, and has no outcome or tally" {
  var combiner = Combiner(crc16, usual)
  expect forward(edit combiner, closest) == 0
  expect forward(edit combiner, closest) fails :repeated
  expect forward(edit combiner, partner) == 1
  expect forward(edit combiner, furthest) == 2

  [:delivered(delivery), :surplus(surplus)] = combiner.finish() else panic("other outcomes")
  expect delivery.packet == taken and delivery.disputed_bits == 4
  expect delivery.sources.map(source => source.reception.id) == [0, 1]
  expect surplus.packet_number == 0 and surplus.matched.reception.id == 2
  expect combiner.tallies == tallies_of_copies
}

test "repeats are refused in any order, and aren't pending" {
  var combiner = Combiner(crc16, usual)
  if each(false, true) { _ = combiner.advance(Moment.epoch()) }
  for reception in [furthest, closest, partner] { _ = forward(edit combiner, reception) }
  for reception in [furthest, partner, closest] {
    expect forward(edit combiner, reception) fails :repeated
  }

  expect combiner.pending() == 3
  expect packets_in(combiner.finish()) == [taken]
  expect combiner.tallies == tallies_of_copies
}

test "an intact reception's repeat isn't a surplus copy" {
  var combiner = Combiner(crc16, usual)
  _ = forward(edit combiner, intact)
  expect forward(edit combiner, intact) fails :repeated
  expect combiner.finish() is [:delivered(_)]
  expect combiner.tallies[1] == Tally { intact: 1, bits_compared: 120 }
}

test "another gateway, time or packet makes another reception" {
  var combiner = Combiner(crc16, usual)
  if each(false, true) { _ = combiner.advance(Moment.epoch()) }
  expect forward(edit combiner, intact) == 0
  expect forward(edit combiner, (2, 0ms, taken)) == 1
  expect forward(edit combiner, (1, 1us, taken)) == 2
  expect forward(edit combiner, (1, 0ms, free_18)) == 3

  outcomes = combiner.finish()
  expect packets_in(outcomes) == [taken, free_18]
  expect outcomes.count(outcome => outcome is :surplus(copied) and copied.packet_number == 0) == 2
  expect combiner.tallies[1].intact == 3
}

test "so does any one bit, or a zero at either end" {
  var combiner = Combiner(crc16, usual)
  if each(false, true) { _ = combiner.advance(Moment.epoch()) }
  bytes = List.filled(each(2, 8, 23, 24, 25, 70), u8(7))
  variants = [bytes, concat([[0], bytes]), bytes + [0]]
    + List.filled_by(8 * bytes.size, bit => plain.flipped(bytes, [bit]))
  for id, variant in variants { expect combiner.add(1, Moment.epoch(), variant) == id }
  for variant in variants {
    expect combiner.add(1, Moment.epoch(), variant) fails :repeated
  }
}

test "a repeat that's late fails as late" {
  var combiner = Combiner(crc16, usual)
  reception: Heard = (1, 10ms, taken)
  _ = forward(edit combiner, reception)
  _ = combiner.advance(at(10ms))
  expect forward(edit combiner, reception) fails :repeated
  _ = combiner.advance(at(10ms) + 1us)
  expect forward(edit combiner, reception) fails :late
  _ = combiner.finish()
  expect forward(edit combiner, reception) fails :late
  expect combiner.tallies[1].intact == 1
}

test "a reception from a year ahead is remembered, whatever is added in between" {
  var combiner = Combiner(crc16, usual)
  year = 365 * 24h
  ahead: Heard = (1, year, taken)
  _ = forward(edit combiner, ahead)
  for second in 0..1000 {
    _ = combiner.add(1, Moment.from_seconds(second), crc16.seal("bay {second}: free"))
    _ = combiner.advance(Moment.from_seconds(second))
  }

  expect forward(edit combiner, ahead) fails :repeated
  _ = combiner.advance(at(year))
  expect forward(edit combiner, ahead) fails :repeated
}

test "a reception that's forwarded 40,000 times is lost once" {
  var combiner = Combiner(crc16, usual)
  _ = forward(edit combiner, closest)
  for _ in 1..40_000 { expect forward(edit combiner, closest) fails :repeated }
  expect combiner.finish() is [:lost(_)]
  expect combiner.tallies[1] == Tally { lost: 1 }
}

// Some clocks are coarse, stuck or far ahead, and some packets are too long to be kept in place.
fn draw_receptions(edit rng: random.Rng, now: Duration) -> List<Heard> {
  packet = crc16.seal(rng.bytes(rng.below(40)))
  spread = [1, 4, 5000, 3_000_000][rng.below(4)]
  List.filled_by(
    rng.between(1, 5),
    _ => (
      u64(rng.below(4)),
      now + 1us * rng.below(spread),
      plain.flipped(packet, List.filled_by(rng.below(4), _ => rng.below(8 * packet.size))),
    ),
  )
}

test "forwarding receptions again changes no id, outcome or tally" (seed: u32) {
  var rng = random.new(seed), now = 0s, forwarded = List<Heard>()
  var once = Combiner(crc16, usual), often = Combiner(crc16, usual)
  for _ in 0..rng.below(40) {
    for reception in draw_receptions(edit rng, now) {
      if not forwarded.has(reception) {
        expect forward(edit often, reception) == forward(edit once, reception)
        forwarded.push(reception)
      }

      while rng.chance(0.5) {
        _ = forward(edit often, forwarded[rng.below(forwarded.size)]) catch _ { continue }
      }
    }

    if rng.chance(0.3) {
      now += 1us * rng.below([2, 2000, 2_000_000][rng.below(3)])
      expect often.advance(at(now)) == once.advance(at(now))
    }

    expect often.pending() == once.pending()
  }

  expect often.finish() == once.finish()
  expect often.tallies == once.tallies
}

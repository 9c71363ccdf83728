import ./core/plain { flipped }
import ./core/samples { crc16, free_90, taken }

const usual = Settings { min_unspent_bits: 8, window: 10ms }
const lenient = Settings { ..usual, max_distance: 16 }

fn ms(count: Int) -> Moment { Moment.from_ms(count) }

// Names each reception by its id, and says how many of its bits were wrong.
fn describe(outcomes: [Outcome]) -> List<Text> {
  outcomes.map(each_outcome => match each_outcome {
    :delivered(delivery) => {
      sources = delivery.sources.map(source => "{source.reception.id}/{source.bit_errors}")
      "{delivery.payload().utf8_lossy()} from {sources.join(" ")}"
    }
    :surplus(Surplus { packet_number, matched }) => {
      "{matched.reception.id}/{matched.bit_errors} copies packet {packet_number}"
    }
    :lost(loss) => match loss.cause {
      :no_close_copy => "{loss.reception.id} lost"
      :muted => "{loss.reception.id} lost: muted"
      :like_heard_packet => "{loss.reception.id} lost: like_heard_packet"
      :refused(refusal) => "{loss.reception.id} lost: {refusal.name}"
    }
  })
}

// A gateway, a time in milliseconds and the bytes.
type Heard = (Gateway, Int, List<u8>)

fn combine(heard: [Heard], settings: Settings = usual) -> List<Text> {
  var mender = Combiner(crc16, settings)
  for (gateway, time, bytes) in heard { _ = mender.add(gateway, ms(time), bytes) }
  describe(mender.finish())
}

test "a packet is delivered once, from its earliest intact copy" {
  expect combine([(1, 5, taken), (2, 0, taken), (3, 10, taken), (1, 3, free_90)]) == [
    "bay 17: taken from 1/0",
    "bay 90: free! from 3/0",
    "0/0 copies packet 0",
    "2/0 copies packet 0",
  ]
}

test "a repeat that's stamped with a new time doesn't deliver its packet twice" {
  expect combine([(1, 0, taken), (1, 1, taken)])
    == ["bay 17: taken from 0/0", "1/0 copies packet 0"]
}

test "the same bytes are a new packet once the window has passed" {
  expect combine([(1, 0, taken), (2, 11, taken)])
    == ["bay 17: taken from 0/0", "bay 17: taken from 1/0"]
}

test "a lone damaged copy is lost" { expect combine([(1, 0, flipped(taken, [4]))]) == ["0 lost"] }

test "a packet waits until its window is complete" {
  var mender = Combiner(crc16, usual)
  _ = mender.add(1, ms(100), taken)
  expect mender.advance(ms(110)).is_empty() and mender.pending() == 1
  expect describe(mender.advance(ms(110) + 1us)) == ["bay 17: taken from 0/0"]
  expect mender.pending() == 0
}

test "a late or short reception is rejected, and uses no id" {
  var mender = Combiner(crc16, usual)
  _ = mender.advance(ms(100))
  _ = mender.advance(ms(50))
  expect mender.add(1, ms(99), taken) fails :late
  expect mender.add(1, ms(100), [7]) fails :too_short
  expect mender.add(1, ms(100), taken) == 0
  _ = mender.finish()
  expect mender.add(1, ms(1_000_000), taken) fails :late
}

test "a gateway whose clock is far ahead holds up nobody else" {
  var mender = Combiner(crc16, usual)
  _ = mender.add(1, ms(500_000_000_000_000), free_90)
  _ = mender.add(2, ms(0), taken)
  expect describe(mender.advance(ms(20))) == ["bay 17: taken from 1/0"]
  expect describe(mender.finish()) == ["bay 90: free! from 0/0"]
}

test "the widest window spans the earliest and latest times" {
  forever = Duration.from_seconds(Int.max_value())
  var mender = Combiner(crc16, Settings { ..usual, window: forever })
  _ = mender.add(1, ms(0) - forever, taken)
  _ = mender.add(2, ms(0) + forever, taken)
  expect describe(mender.finish()) == ["bay 17: taken from 0/0", "1/0 copies packet 0"]
}

test "settings that can't be met are refused" {
  expect Combiner(crc16, Settings {
    ..usual,
    min_unspent_bits: 17,
  }) fails :more_unspent_bits_than_width

  expect Combiner(crc16, Settings { ..usual, window: -1us }) fails :negative_window
}

test "damaged copies are combined into one delivery" {
  var mender = Combiner(crc16, usual)
  _ = mender.add(7, ms(4), flipped(taken, [3, 40]))
  _ = mender.add(8, ms(2), flipped(taken, [17]))
  _ = mender.add(9, ms(12), flipped(taken, [3, 17, 119]))
  outcomes = mender.finish()
  expect describe(outcomes) == ["bay 17: taken from 1/1 0/2 2/3"]
  expect outcomes[0]
      is :delivered(Delivery { disputed_bits: 4, unspent_bits: 12, time, packet, .. })
    and time == ms(2)
    and packet == taken
}

test "two packets that overlap in time are told apart by likeness" {
  expect combine([
    (1, 0, flipped(taken, [3])),
    (2, 1, flipped(free_90, [60, 61])),
    (1, 2, flipped(free_90, [9])),
    (2, 3, flipped(taken, [80])),
  ]) == ["bay 17: taken from 0/1 3/1", "bay 90: free! from 1/2 2/1"]
}

test "copies aren't combined across windows, sizes or one gateway's transmissions" {
  (first, second) = (flipped(taken, [3]), flipped(taken, [80]))
  expect combine([(1, 0, first), (2, 11, second)]) == ["0 lost", "1 lost"]
  expect combine([(1, 0, first), (2, 0, second + [0])]) == ["0 lost", "1 lost"]
  expect combine([(1, 0, first), (1, 5, second)]) == ["0 lost", "1 lost"]
}

test "copies are combined up to the limits on disputes and distance" {
  heard: [Heard] = [(1, 0, flipped(taken, [0, 1, 2, 3])), (2, 0, flipped(taken, [4, 5, 6, 7]))]
  expect combine(heard) == ["bay 17: taken from 0/4 1/4"]
  expect combine(heard, Settings { ..usual, min_unspent_bits: 9 }) == ["0 lost", "1 lost"]
  expect combine(heard, Settings { ..usual, max_distance: 8 }) == ["bay 17: taken from 0/4 1/4"]
  expect combine(heard, Settings { ..usual, max_distance: 7 }) == ["0 lost", "1 lost"]
}

test "a refused group says why" {
  expect combine([(1, 0, flipped(taken, [3, 50])), (2, 0, flipped(taken, [9, 50]))])
    == ["0 lost: no_solution", "1 lost: no_solution"]
  expect combine([(1, 0, flipped(taken, [0, 12])), (2, 0, flipped(taken, [21, 16]))])
    == ["0 lost: ambiguous", "1 lost: ambiguous"]
}

test "one very bad copy doesn't spoil the others" {
  bad = flipped(taken, [10, 20, 30, 40, 50, 60, 70])
  expect combine([(1, 0, flipped(taken, [3])), (2, 1, bad), (3, 2, flipped(taken, [80]))])
    == ["bay 17: taken from 0/1 2/1", "1/7 copies packet 0"]
}

test "two intact packets that differ in four bits are both delivered" {
  expect combine([
    (1, 0, flipped(taken, [0])),
    (2, 1, taken),
    (3, 2, flipped(taken, [0, 12, 21, 16])),
  ]) == ["bay 17: taken from 1/0", "cqX 17: taken from 2/0", "0/1 copies packet 0"]
}

test "a copy too damaged to help is matched with its packet, before it or after" {
  bad = flipped(taken, List.filled_by(16, n => 7 * n))
  expect combine([(1, each(0, 20), bad), (2, 10, taken)], lenient)
    == ["bay 17: taken from 1/0", "0/16 copies packet 0"]
  expect combine([(1, -1, bad), (2, 10, taken)], lenient) == ["0 lost", "bay 17: taken from 1/0"]
  expect combine([(1, 21, bad), (2, 10, taken)], lenient) == ["bay 17: taken from 1/0", "0 lost"]
  expect combine([(1, 10, flipped(bad, [1])), (2, 10, taken)], lenient)
    == ["bay 17: taken from 1/0", "0 lost"]
}

test "a gateway's two damaged receptions aren't both blamed on one packet" {
  expect combine([(1, 0, taken), (2, 1, flipped(taken, [3])), (2, 2, flipped(taken, [4]))])
    == ["bay 17: taken from 0/0", "1/1 copies packet 0", "2 lost: like_heard_packet"]
}

test "copies of an intact packet aren't repaired into a second one" {
  // Alone, these two would be solved by a different packet, which is four bits from the real one.
  (first, second) = (flipped(taken, [0, 12, 21]), flipped(taken, [0, 12, 16]))
  expect combine([(1, each(0, 5), taken), (2, 1, first), (3, 2, second)])
    == ["bay 17: taken from 0/0", "1/3 copies packet 0", "2/3 copies packet 0"]
}

test "a loss waits for a second window, in case its packet turns up" {
  var mender = Combiner(crc16, usual)
  _ = mender.add(1, ms(100), flipped(taken, [3]))
  expect mender.advance(ms(120)).is_empty() and mender.pending() == 1
  expect describe(mender.advance(ms(120) + 1us)) == ["0 lost"]
  expect mender.pending() == 0
}

test "each gateway's tally counts its sources, surplus copies and losses" {
  var mender = Combiner(crc16, lenient)
  _ = mender.add(1, ms(0), flipped(taken, [3, 40]))
  _ = mender.add(2, ms(0), flipped(taken, [17]))
  _ = mender.add(1, ms(50), free_90)
  _ = mender.add(2, ms(50), flipped(free_90, [1, 2, 3, 4, 5, 6, 7, 8, 9]))
  _ = mender.add(3, ms(90), flipped(free_90, [1]))
  expect mender.tallies.is_empty()

  _ = mender.finish()
  expect mender.tallies == Map.of_pairs([
    (Gateway(1), Tally { intact: 1, damaged: 1, bits_compared: 240, bit_errors: 2 }),
    (Gateway(2), Tally { damaged: 2, bits_compared: 240, bit_errors: 10 }),
    (Gateway(3), Tally { lost: 1 }),
  ])

  expect mender.tallies.get(2)?.bit_error_rate() == 10.0 / 240.0
  expect mender.tallies.get(3)?.bit_error_rate() is none
}

test "a wide checksum doesn't make another sensor's packet count as a copy" {
  checksum = Checksum(crc32)
  (ours, theirs) = (checksum.seal("bay 17: taken"), checksum.seal("bay 18: taken"))
  var mender = Combiner(checksum, each(usual, lenient))
  _ = mender.add(1, ms(0), flipped(ours, [3]))
  _ = mender.add(2, ms(0), flipped(ours, [80]))
  _ = mender.add(3, ms(0), theirs)
  expect describe(mender.finish()) == ["bay 17: taken from 0/1 1/1", "bay 18: taken from 2/0"]
}

test "a greater max_distance lets a wide checksum repair 24 disputed bits" {
  checksum = Checksum(crc32)
  sent = checksum.seal("bay 17: taken")
  var mender = Combiner(checksum, Settings { ..usual, max_distance: 24 })
  _ = mender.add(1, ms(0), flipped(sent, List.filled_by(12, n => n)))
  _ = mender.add(2, ms(0), flipped(sent, List.filled_by(12, n => 12 + n)))
  expect describe(mender.finish()) == ["bay 17: taken from 0/12 1/12"]
}

test "a repair that's far from its seed isn't delivered a second time" {
  expect combine(
    [
      (1, 0, taken),
      (2, 1, flipped(taken, [3, 40, 80])),
      (3, 2, flipped(taken, [80])),
      (4, 3, flipped(taken, [3, 40])),
    ],
    Settings { ..usual, max_distance: 2 },
  )
    == [
      "bay 17: taken from 0/0",
      "1/3 copies packet 0",
      "2/1 copies packet 0",
      "3/2 copies packet 0",
    ]
}

// The next bay's packet differs from this one's in 10 to 14 bits, most of them in the checksum.
test "a damaged reception isn't tallied as a copy of the next bay's packet" {
  expect combine([(1, 0, taken), (2, 0, flipped(crc16.seal("bay 16: taken"), [80]))])
    == ["bay 17: taken from 0/0", "1 lost"]
}

test "the next bay's packet doesn't stop a wide checksum's repair" {
  checksum = Checksum(each(crc24_ble, crc32))
  (ours, theirs) = (checksum.seal("bay 17: taken"), checksum.seal("bay 16: taken"))
  var mender = Combiner(checksum, usual)
  _ = mender.add(1, ms(0), flipped(ours, [3]))
  _ = mender.add(2, ms(0), flipped(ours, [80]))
  _ = mender.add(3, ms(0), theirs)
  expect describe(mender.finish()) == ["bay 17: taken from 0/1 1/1", "bay 16: taken from 2/0"]
}

test "a loss isn't blamed on a lack of copies when it had a close one" {
  // This passes the checksum too, and is only four bits from the other.
  twin = flipped(taken, [0, 12, 21, 16])
  expect combine([
    (1, 0, taken),
    (2, 0, flipped(taken, [50])),
    (3, 0, flipped(taken, [60])),
    (2, 5, flipped(twin, [70])),
    (3, 5, flipped(twin, [80])),
  ])[3..] == ["3 lost: like_heard_packet", "4 lost: like_heard_packet"]
}

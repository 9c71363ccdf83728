import ./core/plain { flipped }
import ./core/samples { crc16, free_90, taken }
import ./tests/helpers { Heard, at, combine, describe, fed, usual }

// Most of these tests have a wider window than the usual one.
const wide = Settings { min_unspent_bits: 8, window: 10ms }
const lenient = Settings { ..wide, max_distance: 16 }

test "a packet is delivered once, from its earliest intact copy" {
  heard: List<Heard> = [(1, 5ms, taken), (2, 0ms, taken), (3, 10ms, taken), (1, 3ms, free_90)]
  expect combine(heard, wide, by: :id) == [
    "packet 0 at 0: bay 17: taken from 1/0, 0 voted",
    "packet 1 at 3000: bay 90: free! from 3/0, 0 voted",
    "0/0 copies packet 0",
    "2/0 copies packet 0",
  ]
}

test "a repeat that's stamped with a new time doesn't deliver its packet twice" {
  expect combine([(1, 0ms, taken), (1, 1ms, taken)], wide, by: :id)
    == ["packet 0 at 0: bay 17: taken from 0/0, 0 voted", "1/0 copies packet 0"]
}

test "the same bytes are a new packet once the window has passed" {
  expect combine([(1, 0ms, taken), (2, 11ms, taken)], wide, by: :id) == [
    "packet 0 at 0: bay 17: taken from 0/0, 0 voted",
    "packet 1 at 11000: bay 17: taken from 1/0, 0 voted",
  ]
}

test "a lone damaged copy is lost" {
  expect combine([(1, 0ms, flipped(taken, [4]))], wide, by: :id) == ["0 lost"]
}

test "a packet waits until its window is complete" {
  var combiner = Combiner(crc16, wide)
  _ = combiner.add(1, at(100ms), taken)
  expect combiner.advance(at(110ms)).is_empty() and combiner.pending() == 1
  expect describe(combiner.advance(at(110ms) + 1us), by: :id)
    == ["packet 0 at 100000: bay 17: taken from 0/0, 0 voted"]
  expect combiner.pending() == 0
}

test "a late or short reception is rejected, and uses no id" {
  var combiner = Combiner(crc16, wide)
  _ = combiner.advance(at(100ms))
  _ = combiner.advance(at(50ms))
  expect combiner.add(1, at(99ms), taken) fails :late
  expect combiner.add(1, at(100ms), [7]) fails :too_short
  expect combiner.add(1, at(100ms), taken) == 0
  _ = combiner.finish()
  expect combiner.add(1, at(1_000_000ms), taken) fails :late
}

test "after finish, every reception is rejected and nothing more comes out" {
  var combiner = fed([(1, 0ms, taken)])
  _ = combiner.finish()
  expect combiner.add(1, at(0ms), [7]) fails :too_short
  expect "{Rejected.too_short}" == "the reception is shorter than the checksum"
  expect combiner.add(1, at(0ms), taken) fails :late
  expect "{Rejected.late}"
    == "the reception is from before a time that the combiner has advanced to"
  expect combiner.finish().is_empty() and combiner.advance(at(1s)).is_empty()
  expect combiner.tallies.get(1) == Tally { intact: 1, bits_compared: 120 }
}

test "a gateway whose clock is far ahead holds up nobody else" {
  var combiner = Combiner(crc16, wide)
  _ = combiner.add(1, at(500_000_000_000_000ms), free_90)
  _ = combiner.add(2, at(0ms), taken)
  expect describe(combiner.advance(at(20ms)), by: :id)
    == ["packet 0 at 0: bay 17: taken from 1/0, 0 voted"]
  expect describe(combiner.finish(), by: :id)
    == ["packet 1 at 500000000000000000: bay 90: free! from 0/0, 0 voted"]
}

test "the widest window spans the earliest and latest times" {
  forever = Duration.from_seconds(Int.max_value())
  var combiner = Combiner(crc16, Settings { ..wide, window: forever })
  earliest = at(0ms) - forever
  _ = combiner.add(1, earliest, taken)
  _ = combiner.add(2, at(0ms) + forever, taken)
  expect describe(combiner.finish(), by: :id)
    == ["packet 0 at {earliest.micros()}: bay 17: taken from 0/0, 0 voted", "1/0 copies packet 0"]
}

test "a window of 0 combines just the copies that have the same time" {
  var combiner = fed(
    [(3, 0us, flipped(taken, [3])), (2, 0us, flipped(taken, [80])), (1, 1us, flipped(taken, [17]))],
    Settings { ..usual, window: 0s },
  )

  expect combiner.advance(at(0us)).is_empty()
  expect describe(combiner.advance(at(1us)))
    == ["packet 0 at 0: bay 17: taken from 2/1 3/1, 0 voted"]
  expect combiner.pending() == 1
  expect describe(combiner.advance(at(2us))) == ["1 lost"]
}

test "settings that can't be met are refused" {
  expect Combiner(crc16, Settings {
    ..wide,
    min_unspent_bits: 17,
  }) fails :more_unspent_bits_than_width

  expect Combiner(crc16, Settings { ..wide, window: -1us }) fails :negative_window
}

test "damaged copies are combined into one delivery" {
  var combiner = Combiner(crc16, wide)
  _ = combiner.add(7, at(4ms), flipped(taken, [3, 40]))
  _ = combiner.add(8, at(2ms), flipped(taken, [17]))
  _ = combiner.add(9, at(12ms), flipped(taken, [3, 17, 119]))
  outcomes = combiner.finish()
  expect describe(outcomes, by: :id)
    == ["packet 0 at 2000: bay 17: taken from 1/1 0/2 2/3, 0 voted"]
  expect outcomes[0]
      is :delivered(Delivery { disputed_bits: 4, unspent_bits: 12, time, packet, .. })
    and time == at(2ms)
    and packet == taken
}

test "two packets that overlap in time are told apart by likeness" {
  heard: List<Heard> = [
    (1, 0ms, flipped(taken, [3])),
    (2, 1ms, flipped(free_90, [60, 61])),
    (1, 2ms, flipped(free_90, [9])),
    (2, 3ms, flipped(taken, [80])),
  ]

  expect combine(heard, wide, by: :id) == [
    "packet 0 at 0: bay 17: taken from 0/1 3/1, 0 voted",
    "packet 1 at 1000: bay 90: free! from 1/2 2/1, 0 voted",
  ]
}

test "copies aren't combined across windows, sizes or one gateway's transmissions" {
  (first, second) = (flipped(taken, [3]), flipped(taken, [80]))
  expect combine([(1, 0ms, first), (2, 11ms, second)], wide, by: :id) == ["0 lost", "1 lost"]
  expect combine([(1, 0ms, first), (2, 0ms, second + [0])], wide, by: :id) == ["0 lost", "1 lost"]
  expect combine([(1, 0ms, first), (1, 5ms, second)], wide, by: :id) == ["0 lost", "1 lost"]
}

test "copies are combined up to the limits on disputes and distance" {
  heard: [Heard] = [(1, 0ms, flipped(taken, [0, 1, 2, 3])), (2, 0ms, flipped(taken, [4, 5, 6, 7]))]
  expect combine(heard, wide, by: :id) == ["packet 0 at 0: bay 17: taken from 0/4 1/4, 0 voted"]
  expect combine(heard, Settings { ..wide, min_unspent_bits: 9 }, by: :id) == ["0 lost", "1 lost"]
  expect combine(heard, Settings { ..wide, max_distance: 8 }, by: :id)
    == ["packet 0 at 0: bay 17: taken from 0/4 1/4, 0 voted"]
  expect combine(heard, Settings { ..wide, max_distance: 7 }, by: :id) == ["0 lost", "1 lost"]
}

test "a group takes a gateway's closest copy, and not its earliest" {
  var combiner = fed([
    (1, 0ms, flipped(taken, [3])),
    (2, 1ms, flipped(taken, [40, 50, 60])),
    (2, 2ms, flipped(taken, [80])),
  ])

  outcomes = combiner.finish()
  expect describe(outcomes, by: :id)
    == ["packet 0 at 0: bay 17: taken from 0/1 2/1, 0 voted", "1 lost"]
  expect outcomes[0] is :delivered(Delivery { disputed_bits: 2, .. })
}

test "a refused group says why" {
  shared_error: List<Heard> = [(1, 0ms, flipped(taken, [3, 50])), (2, 0ms, flipped(taken, [9, 50]))]
  expect combine(shared_error, wide, by: :id) == ["0 lost: no_solution", "1 lost: no_solution"]
  two_solutions: List<Heard> = [
    (1, 0ms, flipped(taken, [0, 12])),
    (2, 0ms, flipped(taken, [21, 16])),
  ]
  expect combine(two_solutions, wide, by: :id) == ["0 lost: ambiguous", "1 lost: ambiguous"]
}

test "one very bad copy doesn't spoil the others" {
  bad = flipped(taken, [10, 20, 30, 40, 50, 60, 70])
  heard: List<Heard> = [
    (1, 0ms, flipped(taken, [3])),
    (2, 1ms, bad),
    (3, 2ms, flipped(taken, [80])),
  ]
  expect combine(heard, wide, by: :id)
    == ["packet 0 at 0: bay 17: taken from 0/1 2/1, 0 voted", "1/7 copies packet 0"]
}

test "two intact packets that differ in four bits are both delivered" {
  heard: List<Heard> = [
    (1, 0ms, flipped(taken, [0])),
    (2, 1ms, taken),
    (3, 2ms, flipped(taken, [0, 12, 21, 16])),
  ]

  expect combine(heard, wide, by: :id) == [
    "packet 0 at 1000: bay 17: taken from 1/0, 0 voted",
    "packet 1 at 2000: cqX 17: taken from 2/0, 0 voted",
    "0/1 copies packet 0",
  ]
}

test "a copy too damaged to help is matched with its packet, before it or after" {
  bad = flipped(taken, List.filled_by(16, n => 7 * n))
  expect combine([(1, each(0ms, 20ms), bad), (2, 10ms, taken)], lenient, by: :id)
    == ["packet 0 at 10000: bay 17: taken from 1/0, 0 voted", "0/16 copies packet 0"]
  expect combine([(1, -1ms, bad), (2, 10ms, taken)], lenient, by: :id)
    == ["0 lost", "packet 0 at 10000: bay 17: taken from 1/0, 0 voted"]
  expect combine([(1, 21ms, bad), (2, 10ms, taken)], lenient, by: :id)
    == ["packet 0 at 10000: bay 17: taken from 1/0, 0 voted", "0 lost"]
  expect combine([(1, 10ms, flipped(bad, [1])), (2, 10ms, taken)], lenient, by: :id)
    == ["packet 0 at 10000: bay 17: taken from 1/0, 0 voted", "0 lost"]
}

test "a gateway's two damaged receptions aren't both blamed on one packet" {
  heard: List<Heard> = [
    (1, 0ms, taken),
    (2, 1ms, flipped(taken, [3])),
    (2, 2ms, flipped(taken, [4])),
  ]
  expect combine(heard, wide, by: :id) == [
    "packet 0 at 0: bay 17: taken from 0/0, 0 voted",
    "1/1 copies packet 0",
    "2 lost: like_heard_packet",
  ]
}

test "copies of an intact packet aren't repaired into a second one" {
  // Alone, these two would be solved by a different packet, which is four bits from the real one.
  (first, second) = (flipped(taken, [0, 12, 21]), flipped(taken, [0, 12, 16]))
  time = each(0ms, 5ms)
  expect combine([(1, time, taken), (2, 1ms, first), (3, 2ms, second)], wide, by: :id) == [
    "packet 0 at {time.micros()}: bay 17: taken from 0/0, 0 voted",
    "1/3 copies packet 0",
    "2/3 copies packet 0",
  ]
}

test "a loss waits for a second window, in case its packet turns up" {
  var combiner = Combiner(crc16, wide)
  _ = combiner.add(1, at(100ms), flipped(taken, [3]))
  expect combiner.advance(at(120ms)).is_empty() and combiner.pending() == 1
  expect describe(combiner.advance(at(120ms) + 1us), by: :id) == ["0 lost"]
  expect combiner.pending() == 0
}

test "each gateway's tally counts its sources, surplus copies and losses" {
  var combiner = Combiner(crc16, lenient)
  _ = combiner.add(1, at(0ms), flipped(taken, [3, 40]))
  _ = combiner.add(2, at(0ms), flipped(taken, [17]))
  _ = combiner.add(1, at(50ms), free_90)
  _ = combiner.add(2, at(50ms), flipped(free_90, [1, 2, 3, 4, 5, 6, 7, 8, 9]))
  _ = combiner.add(3, at(90ms), flipped(free_90, [1]))
  expect combiner.tallies.is_empty()

  _ = combiner.finish()
  expect combiner.tallies == Map.of_pairs([
    (Gateway(1), Tally { intact: 1, damaged: 1, bits_compared: 240, bit_errors: 2 }),
    (Gateway(2), Tally { damaged: 2, bits_compared: 240, bit_errors: 10 }),
    (Gateway(3), Tally { lost: 1 }),
  ])

  expect combiner.tallies.get(2)?.bit_error_rate() == 10.0 / 240.0
  expect combiner.tallies.get(3)?.bit_error_rate() is none
}

test "a wide checksum doesn't make another sensor's packet count as a copy" {
  checksum = Checksum(crc32)
  (ours, theirs) = (checksum.seal("bay 17: taken"), checksum.seal("bay 18: taken"))
  var combiner = Combiner(checksum, each(wide, lenient))
  _ = combiner.add(1, at(0ms), flipped(ours, [3]))
  _ = combiner.add(2, at(0ms), flipped(ours, [80]))
  _ = combiner.add(3, at(0ms), theirs)
  expect describe(combiner.finish(), by: :id) == [
    "packet 0 at 0: bay 17: taken from 0/1 1/1, 0 voted",
    "packet 1 at 0: bay 18: taken from 2/0, 0 voted",
  ]
}

test "a greater max_distance lets a wide checksum repair 24 disputed bits" {
  checksum = Checksum(crc32)
  sent = checksum.seal("bay 17: taken")
  var combiner = Combiner(checksum, Settings { ..wide, max_distance: 24 })
  _ = combiner.add(1, at(0ms), flipped(sent, List.filled_by(12, n => n)))
  _ = combiner.add(2, at(0ms), flipped(sent, List.filled_by(12, n => 12 + n)))
  expect describe(combiner.finish(), by: :id)
    == ["packet 0 at 0: bay 17: taken from 0/12 1/12, 0 voted"]
}

test "a repair that's far from its seed isn't delivered a second time" {
  heard: List<Heard> = [
    (1, 0ms, taken),
    (2, 1ms, flipped(taken, [3, 40, 80])),
    (3, 2ms, flipped(taken, [80])),
    (4, 3ms, flipped(taken, [3, 40])),
  ]

  expect combine(heard, Settings { ..wide, max_distance: 2 }, by: :id) == [
    "packet 0 at 0: bay 17: taken from 0/0, 0 voted",
    "1/3 copies packet 0",
    "2/1 copies packet 0",
    "3/2 copies packet 0",
  ]
}

// The next bay's packet differs from this one's in 10 to 14 bits, most of them in the checksum.
test "a damaged reception isn't tallied as a copy of the next bay's packet" {
  heard: List<Heard> = [(1, 0ms, taken), (2, 0ms, flipped(crc16.seal("bay 16: taken"), [80]))]
  expect combine(heard, wide, by: :id)
    == ["packet 0 at 0: bay 17: taken from 0/0, 0 voted", "1 lost"]
}

test "the next bay's packet doesn't stop a wide checksum's repair" {
  checksum = Checksum(each(crc24_ble, crc32))
  (ours, theirs) = (checksum.seal("bay 17: taken"), checksum.seal("bay 16: taken"))
  var combiner = Combiner(checksum, wide)
  _ = combiner.add(1, at(0ms), flipped(ours, [3]))
  _ = combiner.add(2, at(0ms), flipped(ours, [80]))
  _ = combiner.add(3, at(0ms), theirs)
  expect describe(combiner.finish(), by: :id) == [
    "packet 0 at 0: bay 17: taken from 0/1 1/1, 0 voted",
    "packet 1 at 0: bay 16: taken from 2/0, 0 voted",
  ]
}

test "a loss isn't blamed on a lack of copies when it had a close one" {
  // This passes the checksum too, and is only four bits from the other.
  twin = flipped(taken, [0, 12, 21, 16])
  heard: List<Heard> = [
    (1, 0ms, taken),
    (2, 0ms, flipped(taken, [50])),
    (3, 0ms, flipped(taken, [60])),
    (2, 5ms, flipped(twin, [70])),
    (3, 5ms, flipped(twin, [80])),
  ]

  expect combine(heard, wide, by: :id)[3..]
    == ["3 lost: like_heard_packet", "4 lost: like_heard_packet"]
}

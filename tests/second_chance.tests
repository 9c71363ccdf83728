// With a vote_distance, the receptions that would have been lost vote among themselves.
import mender { Checksum, Combiner, Delivery, Gateway, Settings, Tally }
import ../core/plain { flipped }
import ../core/samples {
  crc16, free_18, heavy_1, heavy_2, heavy_3, medium_1, medium_2, medium_3, shares_two, taken,
}
import ./helpers { Heard, at, combine, describe, fed, one_by_one, usual }

const medium_trio: List<Heard> = [(1, 0ms, medium_1), (2, 1ms, medium_2), (3, 2ms, medium_3)]
const heavy_trio: List<Heard> = [(1, 0ms, heavy_1), (2, 1ms, heavy_2), (3, 2ms, heavy_3)]
const second_panel: List<Heard> = [(1, 3ms, heavy_1), (2, 4ms, heavy_2), (3, 5ms, heavy_3)]

fn voting(vote_distance: Size) -> Settings { Settings { ..usual, vote_distance } }

test "a panel recovers a packet that's too damaged to repair" {
  var combiner =
    fed([(1, 0ms, medium_1), (2, 1ms, medium_2), (3, each(2ms, 5ms), medium_3)], voting(10))
  expect describe(combiner.finish()) == ["packet 0 at 0: bay 17: taken from 1/5 2/5 3/5, 15 voted"]

  tally = Tally { damaged: 1, bits_compared: 120, bit_errors: 5 }
  expect combiner.tallies == Map.of([Gateway(1), 2, 3], gateway => (gateway, tally))
}

test "a panel needs three gateways within the distance and the window" {
  expect combine(medium_trio, voting(each(9, usual.vote_distance)))
    == ["1 lost", "2 lost", "3 lost"]
  expect combine(medium_trio[..2] + [(3, 5001us, medium_3)], voting(10))
    == ["1 lost", "2 lost", "3 lost"]
  expect combine(medium_trio[..2] + [(2, 2ms, medium_3)], voting(10))
    == ["1 lost", "2 lost", "2 lost"]
}

test "a panel takes a gateway's closest copy, and its vote may open every bit" {
  heard: List<Heard> = [
    (1, 0ms, flipped(taken, [3])),
    (2, 1ms, flipped(taken, [40, 50, 60])),
    (2, 2ms, flipped(taken, [80])),
    (3, 3ms, flipped(taken, [17])),
  ]

  var combiner = fed(heard, Settings { ..voting(24), max_distance: 0 })
  outcomes = combiner.finish()
  expect describe(outcomes, by: :id)
    == ["packet 0 at 0: bay 17: taken from 0/1 2/1 3/1, 0 voted", "1 lost"]
  expect outcomes[0] is :delivered(Delivery { disputed_bits: 3, unspent_bits: 13, .. })
}

test "with no check bits to spend, only a vote recovers a packet" {
  heard = one_by_one([flipped(taken, [3]), flipped(taken, [80]), flipped(taken, [17])])
  strict = Settings { ..usual, min_unspent_bits: 16 }
  expect combine(heard, strict) == ["1 lost", "2 lost", "3 lost"]

  var combiner = fed(heard, Settings { ..strict, vote_distance: 2 })
  outcomes = combiner.finish()
  expect describe(outcomes) == ["packet 0 at 0: bay 17: taken from 1/1 2/1 3/1, 3 voted"]
  expect outcomes[0] is :delivered(Delivery { disputed_bits: 3, unspent_bits: 16, .. })
}

test "a vote waits for three windows, and its packet is numbered as it comes out" {
  heard = medium_trio + [(4, 3ms, free_18)]
  first = "packet 0 at 3000: bay 18: free from 4/0, 0 voted"
  second = "packet 1 at 0: bay 17: taken from 1/5 2/5 3/5, 15 voted"
  var combiner = fed(heard, voting(10))
  expect describe(combiner.advance(at(15ms))) == [first] and combiner.pending() == 3
  expect combiner.tallies.keys() == [4]
  expect describe(combiner.advance(at(15001us))) == [second] and combiner.pending() == 0
  expect combine(heard, voting(10)) == [first, second]
}

test "a vote comes after a packet that's due at the same moment" {
  expect combine(medium_trio + [(4, 10ms, free_18)], voting(10))[0].contains("bay 18: free")
  expect combine(medium_trio + [(4, 10001us, free_18)], voting(10))[0].contains("bay 17: taken")
}

test "a panel's packet isn't delivered again within a window" {
  expect combine(heavy_trio + [(4, each(5ms, -5ms), taken)], voting(24))[1..]
    == ["1/9 copies packet 0", "2/9 copies packet 0", "3/9 copies packet 0"]
  expect combine(heavy_trio + [(4, 5ms, taken)], voting(24))[0]
    == "packet 0 at 5000: bay 17: taken from 4/0, 0 voted"
  expect combine(heavy_trio + [(4, 5001us, taken)], voting(24)) == [
    "packet 0 at 5001: bay 17: taken from 4/0, 0 voted",
    "packet 1 at 0: bay 17: taken from 1/9 2/9 3/9, 27 voted",
  ]

  expect combine(heavy_trio + [(4, -5001us, taken)], voting(24))[1]
    == "packet 1 at 0: bay 17: taken from 1/9 2/9 3/9, 27 voted"
}

test "that packet is remembered however many have been delivered since" {
  others: List<Heard> = List.filled_by(200, n => (Gateway(5), -4ms, crc16.seal("bay {n}")))
  expect combine(heavy_trio + [(4, -5ms, taken), (4, 10ms, free_18)] + others, voting(24)).last()
    == "3/9 copies packet 0"
}

test "a second panel's members are copies of the first one's packet" {
  expect combine(heavy_trio + second_panel, voting(24))[1..]
    == ["1/9 copies packet 0", "2/9 copies packet 0", "3/9 copies packet 0"]
}

test "of two packets, they're copies of the one with the later time" {
  expect combine(heavy_trio + [(4, -3ms, taken), (4, 3ms, taken)], voting(24))[2..]
    == ["1/9 copies packet 1", "2/9 copies packet 1", "3/9 copies packet 1"]

  // The voted packet is the earlier one here, but has the greater number.
  expect combine(heavy_trio + second_panel + [(4, 7ms, taken)], voting(24)) == [
    "packet 0 at 7000: bay 17: taken from 4/0, 0 voted",
    "packet 1 at 0: bay 17: taken from 1/9 2/9 3/9, 27 voted",
    "1/9 copies packet 0",
    "2/9 copies packet 0",
    "3/9 copies packet 0",
  ]
}

test "a refused panel's members keep their causes, and one more member can turn the vote" {
  wrong_majority = medium_trio[..2] + [(3, 2ms, shares_two)]
  expect combine(wrong_majority, voting(each(0, 24)))
    == ["1 lost: no_solution", "2 lost", "3 lost: no_solution"]

  var combiner = fed(wrong_majority + [(4, 3ms, medium_3)], voting(24))
  outcomes = combiner.finish()
  expect describe(outcomes) == ["packet 0 at 0: bay 17: taken from 1/5 2/5 3/5 4/5, 16 voted"]
  expect outcomes[0] is :delivered(Delivery { disputed_bits: 18, unspent_bits: 14, .. })
}

test "a head without a panel leaves the others their turns" {
  // The head is close to the first of the others, but no third copy is within its window.
  expect combine([(4, -5ms, heavy_1)] + medium_trio, voting(10))
    == ["4 lost: no_solution", "packet 0 at 0: bay 17: taken from 1/5 2/5 3/5, 15 voted"]
}

test "a vote decides only its members' outcomes" {
  // The last is as close to the voted packet as its sources are, but there's no room on the panel.
  expect combine(medium_trio + [(1, 4ms, shares_two)], voting(10))
    == ["packet 0 at 0: bay 17: taken from 1/5 2/5 3/5, 15 voted", "1 lost"]

  // Gateway 1 still counts as not having heard the packet, when its next reception is matched.
  expect combine(heavy_trio + [(4, 5ms, taken), (1, 10ms, medium_1)], voting(24))[1..]
    == ["1/9 copies packet 0", "2/9 copies packet 0", "3/9 copies packet 0", "1/5 copies packet 0"]
}

test "a panel votes at the earliest and latest times, with the widest window" {
  forever = Duration.from_seconds(Int.max_value())
  var combiner = Combiner(crc16, Settings { ..usual, window: forever, vote_distance: 1 << 56 })
  _ = combiner.advance(at(0s) - forever)
  _ = combiner.add(1, at(0s) + each(-forever, forever), medium_1)
  _ = combiner.add(2, at(0s), medium_2)
  _ = combiner.add(3, at(0s) + forever, medium_3)
  expect combiner.finish() is [:delivered(delivery)] and delivery.packet == taken
}

// A muted gateway's receptions are tallied, and take no part in a repair or a vote.
import mender { Checksum, Combiner, Delivery, Gateway, Settings, Tally }
import ../core/plain { flipped }
import ../core/samples {
  crc16, echo_of_light_1, free_18, free_90, heavy_1, heavy_2, heavy_3, impostor, light_1, light_2,
  medium_1, medium_2, medium_3, near_impostor_1, near_impostor_2, shares_two, taken, taken_11,
}
import ./helpers { Heard, at, combine, describe, fed, one_by_one, usual }

fn muting(muted_gateways: [Gateway], vote_distance: Size = 0) -> Settings {
  Settings { ..usual, vote_distance, muted_gateways }
}

const with_echo: List<Heard> = [(1, 0ms, light_1), (2, 1ms, echo_of_light_1), (3, 2ms, light_2)]

test "two gateways that get the same bits wrong pair off, and their repair fails" {
  expected: List<Text> = ["1 lost: no_solution", "2 lost: no_solution", "3 lost"]
  expect combine(with_echo) == expected and combine(with_echo, muting([9])) == expected
}

test "muting one of them lets a third repair the packet, and keeps its tally" {
  muted: List<Gateway> = if each(false, true) { [2, 9, 2] } else { [2] }
  var combiner = fed(with_echo, muting(muted))
  outcomes = combiner.finish()
  expect describe(outcomes)
    == ["packet 0 at 0: bay 17: taken from 1/4 3/4, 0 voted", "2/5 copies packet 0"]
  expect outcomes[0] is :delivered(Delivery { disputed_bits: 8, .. })
  expect combiner.tallies.get(2) == Tally { damaged: 1, bits_compared: 120, bit_errors: 5 }
}

test "a muted reception starts no group" {
  expect combine([(2, 0ms, echo_of_light_1), (1, 1ms, light_1), (3, 2ms, light_2)], muting([2]))
    == ["packet 0 at 1000: bay 17: taken from 1/4 3/4, 0 voted", "2/5 copies packet 0"]
}

test "it's nobody's neighbor, even if there's no other" {
  light_pair: List<Heard> = [(1, 0ms, light_1), (3, 2ms, light_2)]
  expect combine(light_pair, muting([1])) == ["1 lost: muted", "3 lost"]
  expect combine(light_pair, muting([3])) == ["1 lost", "3 lost: muted"]
  expect combine(light_pair, muting([1, 3])) == ["1 lost: muted", "3 lost: muted"]
}

test "it's a surplus copy of a packet within the window and max_distance" {
  delivered = "packet 0 at 5000: bay 17: taken from 1/0, 0 voted"
  expect combine([(2, 0ms, echo_of_light_1), (1, 5ms, taken)], muting([2]))
    == [delivered, "2/5 copies packet 0"]
  expect combine([(2, 0ms, heavy_1), (1, 5ms, taken)], muting([2])) == [delivered, "2 lost: muted"]
  expect combine([(2, 0ms, echo_of_light_1), (1, 5001us, taken)], muting([2]))
    == ["2 lost: muted", "packet 0 at 5001: bay 17: taken from 1/0, 0 voted"]
}

test "a muted gateway has one damaged copy of a packet, and its receptions are refused as usual" {
  var combiner = fed([(1, 0ms, taken), (2, 1ms, echo_of_light_1), (2, 2ms, light_1)], muting([2]))
  expect combiner.add(2, at(1ms), echo_of_light_1) fails :repeated
  expect combiner.add(2, at(1ms), [0]) fails :too_short
  expect combiner.pending() == 3
  expect describe(combiner.finish())[1..] == ["2/5 copies packet 0", "2 lost: muted"]
  expect combiner.tallies.get(2) == Tally { damaged: 1, lost: 1, bits_compared: 120, bit_errors: 5 }
  expect combiner.add(2, at(3ms), echo_of_light_1) fails :late
}

const with_impostors = one_by_one([medium_2, medium_3, near_impostor_1, near_impostor_2])

test "two gateways that get the same bits wrong can give a wrong packet" {
  var combiner = fed(with_impostors, muting([], vote_distance: 24))
  expect combiner.finish() is [:delivered(delivery), :lost(_), :lost(_)]
    and delivery.packet == impostor
    and delivery.sources.map(source => source.reception.gateway) == [3, 4]
}

test "a muted reception gets no second chance, and the others vote without it" {
  var combiner = fed(with_impostors, muting([4], vote_distance: 24))
  expect combiner.advance(at(13ms)).is_empty() and combiner.pending() == 4
  expect describe(combiner.advance(at(13001us))) == ["4 lost: muted"] and combiner.pending() == 3
  expect describe(combiner.advance(at(15001us)))
    == ["packet 0 at 0: bay 17: taken from 1/5 2/5 3/5, 15 voted"]
}

test "it doesn't make up a panel's numbers" {
  expect combine(with_impostors, muting([3, 4], vote_distance: 24))
    == ["3 lost: muted", "4 lost: muted", "1 lost", "2 lost"]
}

test "it isn't a copy of a voted packet" {
  heard: List<Heard> = [
    (1, 0ms, medium_1),
    (2, 1ms, medium_2),
    (3, 2ms, medium_3),
    (4, 5ms, shares_two),
  ]
  expect combine(heard, muting([4], vote_distance: 24))
    == ["4 lost: muted", "packet 0 at 0: bay 17: taken from 1/5 2/5 3/5, 15 voted"]
}

test "an intact one is a surplus copy, if the others deliver its packet" {
  expect combine([(2, 0ms, taken), (1, 5ms, taken)], muting([2]))
    == ["packet 0 at 5000: bay 17: taken from 1/0, 0 voted", "2/0 copies packet 0"]

  // Nor does it hold back their repair.
  expect combine([(2, each(0ms, 2ms), taken), (1, 1ms, light_1), (3, 6ms, light_2)], muting([2]))
    == ["packet 0 at 1000: bay 17: taken from 1/4 3/4, 0 voted", "2/0 copies packet 0"]
}

const rescued = "packet 0 at 0: bay 17: taken from 2/0, 0 voted"

test "a packet that only a muted gateway heard intact is rescued, after two windows" {
  var combiner = fed([(2, 0ms, taken)], muting([2], vote_distance: each(0, 24)))
  expect combiner.advance(at(10ms)).is_empty() and combiner.pending() == 1
  expect describe(combiner.advance(at(10001us))) == [rescued] and combiner.pending() == 0
  expect combiner.tallies.get(2) == Tally { intact: 1, bits_compared: 120 }
}

test "it isn't taken for a copy of other bytes, or of the same ones over a window away" {
  expect combine([(1, 0ms, crc16.seal("bay 16: taken")), (2, 1ms, taken)], muting([2]))[1]
    == "packet 1 at 1000: bay 17: taken from 2/0, 0 voted"

  // These two give a wrong packet, 4 bits from the true one.
  heard: List<Heard> = [(3, 0ms, near_impostor_1), (4, 0ms, near_impostor_2), (2, 1ms, taken)]
  expect combine(heard, muting([2]))[1] == "packet 1 at 1000: bay 17: taken from 2/0, 0 voted"
  expect combine([(2, 0ms, taken), (1, 5001us, taken)], muting([2]))
    == [rescued, "packet 1 at 5001: bay 17: taken from 1/0, 0 voted"]
}

test "a rescued packet isn't delivered again, by a muted gateway or by a vote" {
  gateway: Gateway = each(2, 4)
  expect combine([(2, 0ms, taken), (gateway, 5ms, taken)], muting([2, 4]))
    == [rescued, "{gateway}/0 copies packet 0"]

  time = each(-5ms, 5ms)
  heard: List<Heard> = [(2, 0ms, taken), (1, time, heavy_1), (3, time, heavy_2), (4, time, heavy_3)]
  expect combine(heard, muting([2], vote_distance: 24))
    == [rescued, "1/9 copies packet 0", "3/9 copies packet 0", "4/9 copies packet 0"]
}

const voters: List<Heard> = [(1, 0ms, heavy_1), (3, 0ms, heavy_2), (4, 0ms, heavy_3)]

test "it's remembered for a vote, however many have been rescued since" {
  others: List<Heard> = List.filled_by(200, n => {
    (Gateway(2), if n < 100 { -4ms } else { 5ms }, crc16.seal("bay {n}"))
  })

  expect combine(voters + [(2, -5ms, taken)] + others, muting([2], vote_distance: 24)).last()
    == "4/9 copies packet 0"
}

test "damaged receptions are its copies, unless their outcomes came first" {
  expect combine(
    [(2, 0ms, taken), (1, 1ms, light_1), (4, 5ms, echo_of_light_1), (2, 5ms, light_2)],
    muting([2, 4]),
  ) == [rescued, "1/4 copies packet 0", "2 lost: muted", "4/5 copies packet 0"]
  expect combine([(1, -1ms, light_1), (2, 0ms, taken)], muting([2])) == ["1 lost", rescued]
}

test "of a rescued packet and another, a copy takes the later" {
  (ours, theirs) = each((-3ms, 3ms), (3ms, -3ms))
  both: List<Heard> = [(2, ours, taken), (5, theirs, taken)]
  expect combine(both + voters, muting([2], vote_distance: 24))[2..]
    == ["1/9 copies packet 1", "3/9 copies packet 1", "4/9 copies packet 1"]
}

test "or the earlier, if its gateway has heard the later" {
  bytes = flipped(taken, List.filled(each(0, 1), 3))
  outcomes =
    combine([(2, -3ms, taken), (5, 3ms, taken), (4, 0ms, bytes), (4, 1ms, bytes)], muting([2, 4]))
  expect outcomes[2].ends_with("copies packet 1") and outcomes[3].ends_with("copies packet 0")
}

test "of two different packets, a copy takes the closer or else the later, whichever was rescued" {
  settings = muting(each([], [1], [2], [1, 2]))
  (bytes, bit_errors, packet) = each(
    (flipped(taken, [41, 42, 111]), 3, taken),
    (flipped(taken, [41, 42, 111, 112]), 4, taken_11),
  )

  var combiner = fed(one_by_one([taken, taken_11, bytes]), settings)
  [:delivered(first), :delivered(second), :surplus(surplus)] =
    combiner.finish() else panic("other outcomes")
  packets = [first.packet, second.packet]
  expect packets.has(taken) and packets.has(taken_11)
  expect packets[surplus.packet_number] == packet
  expect surplus.matched.reception.gateway == 3 and surplus.matched.bit_errors == bit_errors
}

test "a packet is rescued at the earliest and latest times, with the widest window" {
  forever = Duration.from_seconds(Int.max_value())
  var combiner = Combiner(crc16, Settings { ..usual, window: forever, muted_gateways: [2] })
  _ = combiner.add(2, at(0s) + each(-forever, forever), taken)
  _ = combiner.add(2, at(0s), taken)
  expect combiner.finish() is [:delivered(delivery), :surplus(_)] and delivery.packet == taken
}

fn five_flipped(packet: [u8], from: Int) -> List<u8> {
  flipped(packet, List.filled_by(5, step => from + step))
}

test "a repair, a rescue and a vote that fall due together come out in that order" {
  heard: List<Heard> = [
    (1, 0ms, five_flipped(taken, from: 0)),
    (2, 0ms, five_flipped(taken, from: 40)),
    (3, 0ms, five_flipped(taken, from: 80)),
    (4, 5ms, free_18),
    (1, 10ms, flipped(free_90, [3])),
    (2, 10ms, flipped(free_90, [80])),
  ]

  var combiner = fed(heard, muting([4], vote_distance: 10))
  expect combiner.advance(at(15ms)).is_empty() and combiner.pending() == 6
  outcomes = combiner.advance(at(15001us))
  expect describe(outcomes) == [
    "packet 0 at 10000: bay 90: free! from 1/1 2/1, 0 voted",
    "packet 1 at 5000: bay 18: free from 4/0, 0 voted",
    "packet 2 at 0: bay 17: taken from 1/5 2/5 3/5, 15 voted",
  ]

  expect outcomes[0] is :delivered(Delivery { disputed_bits: 2, unspent_bits: 14, .. })
  expect outcomes[1] is :delivered(Delivery { disputed_bits: 0, unspent_bits: 16, .. })
  expect outcomes[2] is :delivered(Delivery { disputed_bits: 15, unspent_bits: 16, .. })
}

test "a long payload can be voted, and an empty one rescued" {
  long = crc16.seal("x".repeat(300))
  heard = one_by_one([
    five_flipped(long, from: 0),
    five_flipped(long, from: 1200),
    five_flipped(long, from: 2411),
    [0, 0],
  ])

  var combiner = fed(heard, muting([4], vote_distance: 10))
  [:delivered(empty), :delivered(voted)] = combiner.finish() else panic("other outcomes")
  expect empty.number == 0 and empty.payload().is_empty()
  expect combiner.tallies.get(4) == Tally { intact: 1, bits_compared: 16 }
  expect voted.number == 1 and voted.packet == long and voted.voted_bits == 15
  expect combiner.tallies.get(each(1, 2, 3))
    == Tally { damaged: 1, bits_compared: 2416, bit_errors: 5 }
}

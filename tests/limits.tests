// Where the input can't settle what was sent, these are the answers that README.md warns of.
import mender { Checksum, Combiner, CrcModel, Delivery, Repair, Settings, Tally }
import ../core/plain { flipped }
import ../core/samples { crc16, impostor, near_impostor_1, near_impostor_2, taken, taken_11 }
import ./helpers { combine, describe, fed, one_by_one, usual }

// Each copy's wrong bit brings it within 7 bits of the other sensor's packet.
const next_to_11 = one_by_one([taken_11, flipped(taken, [41]), flipped(taken, [42])])

const after_intact = one_by_one([taken, near_impostor_1, near_impostor_2])
const impostor_payload: Text = impostor[..13].utf8_lossy()

test "a packet's copies pass for another sensor's, even with max_distance below their distance" {
  settings = if each(false, true) { Settings { ..usual, max_distance: 7 } } else { usual }
  expect combine(next_to_11, settings) == [
    "packet 0 at 0: bay 11: taken from 1/0, 0 voted",
    "2/7 copies packet 0",
    "3/7 copies packet 0",
  ]
}

test "a max_distance that leaves room for the copies' errors recovers both packets" {
  expect combine(next_to_11, Settings { ..usual, max_distance: 6 }) == [
    "packet 0 at 0: bay 11: taken from 1/0, 0 voted",
    "packet 1 at 1000: bay 17: taken from 2/1 3/1, 0 voted",
  ]
}

test "a tally counts the bits that differ from the delivered packet, even if that's wrong" {
  var combiner = fed(one_by_one([near_impostor_1, near_impostor_2]))
  expect combiner.finish() is [:delivered(Delivery { packet, disputed_bits: 2, .. })]
    and packet == impostor
  expect combiner.tallies.get(each(1, 2)) == Tally { damaged: 1, bits_compared: 120, bit_errors: 1 }
}

test "an intact packet holds back a repair only if it's as close as a repair may dispute" {
  intact = "packet 0 at 0: bay 17: taken from 1/0, 0 voted"
  expect combine(after_intact) == [intact, "2/5 copies packet 0", "3/5 copies packet 0"]
  expect combine(after_intact, Settings { ..usual, min_unspent_bits: 12 })
    == [intact, "packet 1 at 1000: {impostor_payload} from 2/1 3/1, 0 voted"]
}

test "a muted gateway's intact reception holds back no repair" {
  expect combine(after_intact, Settings { ..usual, muted_gateways: [1] }) == [
    "packet 0 at 1000: {impostor_payload} from 2/1 3/1, 0 voted",
    "packet 1 at 0: bay 17: taken from 1/0, 0 voted",
  ]
}

test "after a burst, a vote can give a wrong packet with every check bit unspent" {
  // Two of the three have each of bits 34, 38, 43 and 54 wrong.
  first = flipped(taken, [34, 38, 45, 48, 54, 55])
  second = flipped(taken, [34, 36, 38, 43, 46, 52])
  third = flipped(taken, [32, 41, 42, 43, 53, 54])
  packet = flipped(taken, [34, 38, 43, 54])
  expect mender.vote(crc16, [first, second, third], 8)
    == Repair { packet, disputed_bits: 14, voted_bits: 14, unspent_bits: 16 }
}

// Combines a packet, the same with a zero byte after it, and a reception that's all zeros.
fn combine_with_zeros(model: CrcModel) -> List<Text> {
  checksum = Checksum(model)
  packet = checksum.seal("bay 17: taken")
  var combiner = fed(one_by_one([packet, packet + [0], List.filled(15, u8(0))]), usual, checksum)
  combiner.finish().map(outcome => match outcome {
    :delivered(Delivery { sources: [only], disputed_bits: 0, .. }) =>
      "{only.reception.gateway} intact"
    else => describe([outcome])[0]
  })
}

test "some checksums pass an extra zero byte, or a reception that's all zeros" {
  expect combine_with_zeros(mender.crc16_xmodem) == ["1 intact", "2 intact", "3 intact"]
  expect combine_with_zeros(mender.crc16_kermit) == ["1 intact", "2 intact", "3 intact"]
  expect combine_with_zeros(mender.crc24_ble) == ["1 intact", "2 intact", "3 lost"]
  expect combine_with_zeros(mender.crc32) == ["1 intact", "2 lost", "3 lost"]
}

test "all but CRC-32 pass a packet that has lost a last zero byte" {
  model = each(mender.crc16_xmodem, mender.crc16_kermit, mender.crc24_ble, mender.crc32)
  checksum = Checksum(model)
  packets = List.filled_by(2000, bay => checksum.seal("bay {bay}: taken"))
  packet = packets.first_where(bytes => bytes.last() == 0) else panic("none ends with a zero")
  expect checksum.passes(packet[..packet.size - 1]) == (model != mender.crc32)
}

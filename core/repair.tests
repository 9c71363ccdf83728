import random
import ./checksum { CrcModel, crc16_xmodem, crc32 }
import ./plain { flipped }

const crc16 = Checksum(crc16_xmodem)
const sent = crc16.seal("bay 17: taken")

test "two damaged copies give the packet that was sent" {
  copies = [flipped(sent, [3, 40, 41]), flipped(sent, [17, 119])]
  expect repair(crc16, [copies[0], copies[1]], 8)
    == Repair { packet: sent, disputed_bits: 5, unspent_bits: 11 }
}

test "a bit is repaired even where most copies have it wrong" {
  expect repair(crc16, [flipped(sent, [5]), flipped(sent, [5, 9]), flipped(sent, [70])], 8).packet
    == sent
}

test "a repair may leave exactly the required check bits, and no fewer" {
  (first, second) = (flipped(sent, [0, 1, 2, 3]), flipped(sent, [4, 5, 6, 7]))
  expect repair(crc16, [first, second], 8).unspent_bits == 8
  expect repair(crc16, [first, second], 9) fails :too_many_disputes
  expect repair(crc16, [sent], 17) fails :too_many_disputes
}

test "an error that every copy shares is left alone" {
  expect repair(crc16, [flipped(sent, [3, 50]), flipped(sent, [9, 50])], 8) fails :no_solution
  expect repair(crc16, [flipped(sent, [50])], 0) fails :no_solution
}

test "disputes that could hide a second packet are refused" {
  // These bits spell the polynomial, so flipping all four leaves the checksum passing.
  expect crc16.passes(flipped(sent, [0, 12, 21, 16]))
  expect repair(crc16, [flipped(sent, [0, 12]), flipped(sent, [21, 16])], 0) fails :ambiguous
}

test "copies that can't be compared are refused" {
  expect repair(crc16, [], 0) fails :no_copies
  expect repair(crc16, [sent, sent[1..]], 0) fails :unequal_sizes
  expect repair(crc16, [sent[..1], sent[..1]], 0) fails :too_short
}

test "a packet may be only a checksum" {
  expect repair(crc16, [[1, 0], [0, 2]], 8).packet == [0, 0]
}

test "all 32 check bits can be spent, far from the end of a long packet" {
  checksum = Checksum(crc32)
  long = checksum.seal(List.filled_by(1500, at => u8.wrap(at * 7)))
  first = flipped(long, List.filled_by(16, n => 2 * n))
  second = flipped(long, List.filled_by(16, n => 2 * n + 1))
  expect repair(checksum, [first, second], 0)
    == Repair { packet: long, disputed_bits: 32, unspent_bits: 0 }
}

// Short packets make shared errors and second solutions common.
test "a repair agrees with trying every choice" (drawn: CrcModel, seed: u32) {
  model = plain.valid(drawn)
  checksum = Checksum(model)
  var rng = random.new(seed)
  packet = plain.seal(model, rng.bytes(rng.below(5)))
  damaged = List.filled_by(1 + rng.below(3), _ => {
    flipped(packet, List.filled_by(rng.below(4), _ => rng.below(packet.size * 8)))
  })

  copies = damaged.map(bytes => bytes[..])
  required = rng.below(model.width + 1)
  disputed_bits = plain.disputed(copies).size
  unspent_bits = model.width - disputed_bits
  if unspent_bits < required {
    expect repair(checksum, copies, required) fails :too_many_disputes
    return
  }

  match plain.solutions(model, copies) {
    [] => expect repair(checksum, copies, required) fails :no_solution
    [only] => {
      expect repair(checksum, copies, required)
        == Repair { packet: only, disputed_bits, unspent_bits }
    }
    else => expect repair(checksum, copies, required) fails :ambiguous
  }
}

// This is the harm that unspent bits guard against. Eight of them should let about 1 in 256 by.
test "copies of noise are seldom taken for a packet" {
  var rng = random.new(1), accepted = 0
  for _ in 0..5120 {
    noise = rng.bytes(20)
    other = flipped(noise, List.filled_by(8, n => 20 * n + rng.below(20)))
    _ = repair(crc16, [noise, other], 8) catch _ { continue }
    accepted += 1
  }

  expect 10 <= accepted <= 30
}

import random
import ./checksum { CrcModel }
import ./plain { flipped }
import ./repair { repair }
import ./samples {
  crc16, medium_1, medium_2, medium_3, near_impostor_1, near_impostor_2, shares_one, shares_two,
  taken,
}

test "a vote settles more disputes than a repair can pay for" {
  expect vote(crc16, [medium_1, medium_2, medium_3], 8)
    == Repair { packet: taken, disputed_bits: 15, voted_bits: 15, unspent_bits: 16 }
  expect repair(crc16, [medium_1, medium_2, medium_3], 8) fails :too_many_disputes
}

test "a refused vote says why" {
  expect vote(crc16, [medium_1, medium_2], 8) fails :too_few_copies
  expect vote(crc16, [medium_1, medium_2, shares_two], 8) fails :no_solution
  expect vote(crc16, [medium_2, medium_3, near_impostor_1, near_impostor_2], 8) fails :ambiguous
}

test "copies that can't be compared are refused before they're counted" {
  expect vote(crc16, [], 17) fails :no_copies
  expect vote(crc16, [taken[..1], taken], 17) fails :unequal_sizes
  expect vote(crc16, [taken[..1]], 17) fails :too_short
  expect vote(crc16, [taken], 17) fails :too_few_copies
  expect vote(crc16, [taken, taken, taken], 17) fails :too_many_disputes
}

test "each tie has to spend a check bit" {
  expect vote(crc16, [medium_1, medium_2, medium_3, shares_two], each(8, 14))
    == Repair { packet: taken, disputed_bits: 18, voted_bits: 16, unspent_bits: 14 }
  expect vote(crc16, [medium_1, medium_2, medium_3, shares_two], 15) fails :too_many_disputes
}

test "a narrow majority is overruled if all the bits of its margin can be opened" {
  expect vote(crc16, [medium_1, medium_2, medium_3, shares_two, shares_one], 8)
    == Repair { packet: taken, disputed_bits: 22, voted_bits: 20, unspent_bits: 14 }
  expect vote(crc16, [medium_1, medium_2, medium_3, shares_two, shares_one], 15) fails :no_solution
}

test "a wider margin stays shut once a narrower one has, even if it would fit" {
  // Three bits have a margin of 1, and one has a margin of 3.
  (first, second) = (flipped(taken, [10, 20, 30]), flipped(taken, [10, 20, 30, 40]))
  expect vote(crc16, [first, second, taken, taken, taken], 14)
    == Repair { packet: taken, disputed_bits: 4, voted_bits: 4, unspent_bits: 16 }
}

test "a vote that can open every disputed bit is a repair" {
  (first, second, third) = (flipped(taken, [5]), flipped(taken, [5, 9]), flipped(taken, [70]))
  expect vote(crc16, [first, second, third], 13) == repair(crc16, [first, second, third], 13)
  expect vote(crc16, [taken, taken, taken], 16)
    == Repair { packet: taken, disputed_bits: 0, unspent_bits: 16 }
}

// Short packets make ties, wrong majorities and second solutions common.
test "a vote agrees with trying every choice" (drawn: CrcModel, seed: u32) {
  model = plain.valid(drawn)
  checksum = Checksum(model)
  var rng = random.new(seed)
  packet = plain.seal(model, rng.bytes(rng.below([5, 5, 5, 80][rng.below(4)])))
  damaged = List.filled_by(3 + rng.below(6), _ => {
    flipped(packet, List.filled_by(rng.below(7), _ => rng.below(min(packet.size * 8, 40))))
  })

  copies = damaged.map(bytes => bytes[..])
  required = model.width - rng.between(-1, 8)
  open = plain.open_bits(copies, model.width - required) else {
    expect vote(checksum, copies, required) fails :too_many_disputes
    return
  }

  match plain.choices(model, plain.majority(copies), open) {
    [] => expect vote(checksum, copies, required) fails :no_solution
    [only] => {
      expect vote(checksum, copies, required) == Repair {
        packet: only,
        disputed_bits: plain.disputed(copies).size,
        voted_bits: plain.disputed(copies).size - open.size,
        unspent_bits: model.width - open.size,
      }
    }
    else => expect vote(checksum, copies, required) fails :ambiguous
  }
}

// Voted bits spend nothing, so they mustn't make the unspent ones any weaker.
test "a vote on copies of noise is seldom taken for a packet" {
  var rng = random.new(1), accepted = 0
  for _ in 0..5120 {
    noise = rng.bytes(20)
    tied = flipped(noise, List.filled_by(8, n => 10 * n + rng.below(10)))
    outvoted = flipped(noise, List.filled_by(16, n => 80 + 5 * n + rng.below(5)))
    _ = vote(crc16, [noise, outvoted, tied, tied], 8) catch _ { continue }
    accepted += 1
  }

  expect 10 <= accepted <= 30
}

import random
import ./plain

test "distance counts differing bits, and a sketch never overstates it" (size: u8, seed: u32) {
  var rng = random.new(seed)
  first = rng.bytes(Int(size) + 1)
  second = plain.flipped(first, List.filled_by(rng.below(40), _ => rng.below(first.size * 8)))
  bits = plain.disputed([first, second]).size
  expect distance(first, second) == bits
  (ours, theirs) = (Sketch(first), Sketch(second))
  expect (ours.word ^ theirs.word).count_ones() <= bits
  expect theirs.kind == ours.kind or (theirs.kind == ours.other_kind() and ours.margin <= bits)
  expect distance_within(first, second, bits) == bits
  expect distance_within(first, second, bits - 1) is none
}

test "packets of different sizes are never alike" {
  expect distance_within([0, 0], [0, 0, 0], 1000) is none
}

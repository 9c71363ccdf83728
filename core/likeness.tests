import random
import ./plain

test "distance counts differing bits, and a sketch never overstates it" (size: u8, seed: u32) {
  var rng = random.new(seed)
  original = rng.bytes(Int(size) + 1)
  damaged =
    plain.flipped(original, List.filled_by(rng.below(40), _ => rng.below(original.size * 8)))
  bits = plain.disputed([original, damaged]).size
  (first, second) = (Packed(original), Packed(damaged))
  expect distance(first, second) == bits
  (ours, theirs) = (Sketch(first), Sketch(second))
  expect (ours.word ^ theirs.word).count_ones() <= bits
  expect theirs.kind == ours.kind or (theirs.kind == ours.other_kind() and ours.margin <= bits)
  expect distance_within(first, second, bits) == bits
  expect distance_within(first, second, bits - 1) is none
}

test "packets of different sizes are never alike" {
  size = each(2, 24, 30)
  (shorter, longer) = (Packed(List.filled(size, 0)), Packed(List.filled(size + 1, 0)))
  expect distance_within(shorter, longer, 1000) is none
  expect distance_within(longer, shorter, 1000) is none
}

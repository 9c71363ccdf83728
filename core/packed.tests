import random
import ./plain

test "a packet of any size comes back as it went in, or with just one bit flipped" (seed: u32) {
  var rng = random.new(seed)
  for size in 1..50 {
    bytes = rng.bytes(size)
    var packed = Packed(bytes)
    expect packed.size() == size and packed.into_bytes() == bytes

    position = rng.below(8 * size)
    packed.flip(8 * packed.padding() + position)
    expect packed == Packed(plain.flipped(bytes, [position]))
  }
}

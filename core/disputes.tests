import random
import ./checksum { CrcModel }
import ./plain { flipped }
import ./repair { repair }

test "solving the marked disputes agrees with repair" (drawn: CrcModel, seed: u32) {
  checksum = Checksum(plain.valid(drawn))
  var rng = random.new(seed), disputes = Disputes()
  for _ in 0..10 {
    packet = checksum.seal(rng.bytes(rng.below([4, 70, 600][rng.below(3)])))
    damaged = List.filled_by(1 + rng.below(3), _ => {
      flipped(packet, List.filled_by(rng.below(3), _ => rng.below(packet.size * 8)))
    })

    copies = damaged.map(bytes => bytes[..])
    first = Packed(copies[0])
    disputes.reset(first)
    for index, other in copies {
      expect disputes.count_with(first, Packed(other)) == plain.disputed(copies[..=index]).size
      disputes.add(first, Packed(other))
    }

    expected = repair(checksum, copies, 0) catch refusal {
      expect disputes.solve(checksum, first) fails refusal
      continue
    }

    expect disputes.solve(checksum, first)
      == Solution { packet: Packed(expected.packet), disputed_bits: expected.disputed_bits }
  }
}

import random
import ./core/checksum { crc16_xmodem }
import ./core/plain { flipped }

const usual = Settings { min_unspent_bits: 8, window: 5ms }

// This repairs nothing, so that more is left to vote on.
const voting = Settings { ..usual, max_distance: 0, vote_distance: 24 }
const muting = Settings { ..voting, muted_gateways: [0, 1] }

// The laws are proved for calls that return, so this looks for a call that doesn't. Generated calls
// would almost never hold two copies of a packet.
test "calls in any order all return, and finishing leaves nothing" (seed: u32) {
  checksum = Checksum(crc16_xmodem)
  var rng = random.new(seed), calls = List<Call>()
  packets = List.filled_by(3, _ => checksum.seal(rng.bytes(rng.below(30))))
  for step in 0..rng.below(30) {
    time = Moment.from_ms(step + rng.below(8))
    packet = packets[rng.below(packets.size)]
    errors = List.filled_by(rng.below(4), _ => rng.below(8 * packet.size))
    calls.push(match rng.below(20) {
      0 => :finish
      1..=3 => :advance(time - 4ms)
      else => :add(u64(rng.below(6)), time, flipped(packet, errors))
    })
  }

  if rng.chance(0.5) { calls.push(:finish) }
  (combiner, _) = replay(checksum, each(usual, voting, muting), calls)
  if calls.last() is some(:finish) { expect combiner.pending() == 0 }
}

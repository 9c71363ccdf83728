import random
import ./entry { end_of_time, vacant }

// The spreads give ties, repeats, buckets too full for the vectors, and times beyond the wheel.
test "receptions leave in order, once each, as soon as the horizon passes them" (seed: u32) {
  var rng = random.new(seed), queue = Queue(), ready = Ring.new(vacant)
  var added = List<Entry>(), horizon = -rng.below(5000)
  spread = [2, 900, 5000, 1_100_000, 9_000_000][rng.below(5)]
  for _ in 0..rng.below(6) {
    queue.advance(horizon, edit ready)
    expect ready.end == added.count(heard => heard.time() < horizon)

    for _ in 0..rng.below(100) {
      heard_at = Moment.epoch() + 1us * (horizon + rng.below(spread))
      (id, gateway) = (added.size, u64(rng.below(3)))
      bytes: List<u8> = [u8(rng.below(100))]
      entry = Entry { id, gateway, heard_at, bytes: Packed(bytes) }
      is_new = not added.any(other => Entry { ..other, id } == entry)
      expect queue.add(Reception { id, gateway, time: heard_at, bytes }) == is_new
      if is_new { added.push(entry) }
    }

    horizon += rng.below(spread)
  }

  queue.advance(end_of_time, edit ready)
  added.sort_by(heard => (heard.time(), heard.gateway, heard.id))
  expect List.filled_by(ready.end, place => ready.at(place)) == added
}

import random
import ./entry { end_of_time }

// The spreads give ties, buckets too full for the vectors, and times beyond the wheel.
test "entries leave in order, as soon as the horizon passes them" (seed: u32) {
  var rng = random.new(seed), queue = Queue(), ready = Ring.new(Entry.blank())
  var added = List<Entry>(), horizon = -rng.below(5000)
  spread = [2, 900, 5000, 1_100_000, 9_000_000][rng.below(5)]
  for _ in 0..rng.below(6) {
    queue.advance(horizon, edit ready)
    expect ready.end == added.count(entry => entry.time() < horizon)

    for _ in 0..rng.below(100) {
      var entry = Entry { ..Entry.blank(), stage: :waiting }
      entry.reception.id = added.size
      entry.reception.gateway = u64(rng.below(3))
      entry.reception.time = Moment.epoch() + 1us * (horizon + rng.below(spread))
      added.push(entry)
      queue.add(entry)
    }

    horizon += rng.below(spread)
  }

  queue.advance(end_of_time, edit ready)
  added.sort_with((a, b) => a.is_before(b))
  expect List.filled_by(ready.end, number => ready.at(number)) == added
}

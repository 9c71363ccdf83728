// No outcome shows whether a Combiner forgets what it's done with, and no claim says that it does.
import mender { Checksum, Combiner, Settings }
import sim
import ../core/plain
import ../core/samples { medium_1, medium_2, medium_3 }

// Each millisecond has an intact packet, a repair and a loss, whose outcomes always take the same
// room.
fn stream(edit combiner: Combiner, from: Int, until: Int) {
  intact = combiner.checksum.seal("bay 17: taken")
  damaged = combiner.checksum.seal("bay 90: free!")
  for ms in from..until {
    time = Moment.from_ms(ms)
    _ = combiner.add(1, time, intact)
    _ = combiner.add(2, time, plain.flipped(intact, [3]))
    _ = combiner.add(1, time, plain.flipped(damaged, [3]))
    _ = combiner.add(2, time, plain.flipped(damaged, [80]))
    _ = combiner.add(3, time, "only noise")
    _ = combiner.advance(time + 1ms)
  }
}

test "a steady stream takes no more room as it goes on" {
  settings = Settings { min_unspent_bits: 8, window: 100us }
  var combiner = Combiner(Checksum(mender.crc16_xmodem), settings)
  stream(edit combiner, 0, 1000)

  // Anything that still grew would make a long stretch cost more than its share.
  setup = sim.bytes_allocated(() => stream(edit combiner, 1000, 1000))
  one = sim.bytes_allocated(() => stream(edit combiner, 1000, 1001)) - setup
  expect sim.bytes_allocated(() => stream(edit combiner, 1001, 11_001)) == setup + 10_000 * one
}

// Each millisecond also has a panel that votes.
fn stream_with_votes(edit combiner: Combiner, from: Int, until: Int) {
  for ms in from..until {
    for gateway, bytes in [medium_1, medium_2, medium_3] {
      _ = combiner.add(u64(gateway), Moment.from_ms(ms) + 500us, bytes)
    }

    stream(edit combiner, ms, ms + 1)
  }
}

test "nor does a steady stream with votes" {
  set_time_limit(120s)
  settings = Settings { min_unspent_bits: 8, window: 100us, vote_distance: 10 }
  var combiner = Combiner(Checksum(mender.crc16_xmodem), settings)
  stream_with_votes(edit combiner, 0, 1000)
  expect combiner.tallies.get(0)?.damaged == 1000

  one = sim.bytes_allocated(() => stream_with_votes(edit combiner, 1000, 1001))
  expect sim.bytes_allocated(() => stream_with_votes(edit combiner, 1001, 11_001)) == 10_000 * one
}

test "nor does a steady stream of rescued packets" {
  set_time_limit(120s)
  settings = Settings { min_unspent_bits: 8, window: 100us, muted_gateways: [1] }
  var combiner = Combiner(Checksum(mender.crc16_xmodem), settings)
  stream(edit combiner, 0, 1000)
  expect combiner.tallies.get(1)?.intact == 1000

  setup = sim.bytes_allocated(() => stream(edit combiner, 1000, 1000))
  one = sim.bytes_allocated(() => stream(edit combiner, 1000, 1001)) - setup
  expect sim.bytes_allocated(() => stream(edit combiner, 1001, 11_001)) == setup + 10_000 * one
}

// Each millisecond has two receptions with one stamp, and a repeat. They wait for `delay`.
fn forward_twice(edit combiner: Combiner, delay: Duration, from: Int, until: Int) {
  for ms in from..until {
    time = Moment.from_ms(ms)
    _ = combiner.add(1, time, "only noise")
    _ = combiner.add(1, time, "more noise")
    expect combiner.add(1, time, "only noise") fails :repeated
    _ = combiner.advance(time - delay)
  }
}

test "nor does what it remembers to recognize repeats" {
  settings = Settings { min_unspent_bits: 8, window: 100us }
  var combiner = Combiner(Checksum(mender.crc16_xmodem), settings)
  delay = each(0ms, 300ms, 1500ms)
  forward_twice(edit combiner, delay, 0, 5000)

  one = sim.bytes_allocated(() => forward_twice(edit combiner, delay, 5000, 5001))
  expect sim.bytes_allocated(() => forward_twice(edit combiner, delay, 5001, 15_001))
    == 10_000 * one
}

part of combiner

// The rescued packets are over a window behind any turn that's still to come, and are remembered
// for as long as a leftover or a voter could be their copy.
spec fn Combiner.has_rescues_in_step(self) -> Bool {
  latest = @rescued.latest()
  @rescued.forgotten + 2 * @window <= latest
    and (latest == start_of_time or latest + @window < @queue.horizon)
    and (every number in @timeline.entries.first..@timeline.entries.end {
      entry = @timeline.entries.item(number)
      if number < @turn_place {
        entry.stage is :vacant or entry.time() >= latest
      } else {
        entry.time() > latest + @window
      }
    })
    and @has_voted_before(latest - @window)
}

// It's the earliest without an outcome, and every turn up to a window after it has been taken.
spec fn Combiner.is_ready_for_rescue(self, number: Int) -> Bool {
  time = @entry(number).time()
  @timeline.entries.first <= number < @turn_place
    and @entry(number).stage is :in_reserve
    and time + @window < @queue.horizon
    and (@turn_place == @timeline.entries.end or @entry(@turn_place).time() > time + @window)
    and @has_sorted_out(time)
    and @has_voted_before(time - @window)
}

spec fn is_placed_in(
  history: [Sent],
  placed: Placed,
  entry: Entry,
  since: Int,
  limit: Int,
) -> Bool {
  any sent in history {
    sent.number == placed.packet_number
      and marks.is_near(sent, entry.bytes.bytes(), since, limit)
      and placed.bit_errors == differing_bits(entry.bytes.bytes(), sent.bytes)
  }
}

part of combiner

// The rescued packets are over a window behind any turn that's still to come.
spec fn Combiner.has_rescues_in_step(self) -> Bool {
  latest = @delivered.rescued.latest()
  (latest == start_of_time or latest + @window < @queue.horizon)
    and (every place in @timeline.entries.first..@timeline.entries.end {
      entry = @timeline.entries.item(place)
      if place < @turn_place {
        entry.stage is :vacant or entry.time() >= latest
      } else {
        entry.time() > latest + @window
      }
    })
    and @has_voted_before(latest - @window)
}

// It's the earliest without an outcome, and every turn up to a window after it has been taken.
spec fn Combiner.is_ready_for_rescue(self, place: Int) -> Bool {
  time = @entry(place).time()
  @timeline.entries.first <= place < @turn_place
    and @entry(place).stage is :in_reserve
    and time + @window < @queue.horizon
    and (@turn_place == @timeline.entries.end or @entry(@turn_place).time() > time + @window)
    and @has_sorted_out(time)
    and @has_voted_before(time - @window)
}

part of combiner

spec fn Combiner.voter(self, number: Int) -> Entry { @voters.entries.item(number) }

// Each reception from before this time has its outcome, or is a voter.
spec fn Combiner.has_sorted_out(self, time: Int) -> Bool {
  time <= @queue.horizon and every number in @timeline.entries.first..@timeline.entries.end {
    @entry(number).stage is :reported or @entry(number).time() >= time
  }
}

spec fn Combiner.has_voted_before(self, time: Int) -> Bool {
  every number in @voters.entries.first..@voters.entries.end { @voter(number).time() >= time }
}

// The receptions that aren't voters are just as they were, and so are the packets that they can
// match.
spec fn Combiner.differs_only_by_votes(self, before: Combiner) -> Bool {
  identical(@timeline, before.timeline)
    and identical(@queue, before.queue)
    and @next_turn == before.next_turn
    and @recent.is_like(before.recent)
}

// The first voter heads the group, and other gateways heard the rest up to a window later.
spec fn Combiner.has_panel(self) -> Bool {
  head = @voters.entries.first
  @group.members.first() == head
    and has_each_gateway_once(@group.members, @voters.entries)
    and every member in @group.members {
      head <= member < @voters.entries.end
        and @voter(member).time() <= @voter(head).time() + @window
    }
}

spec fn Combiner.is_ready_for_vote(self) -> Bool {
  @has_panel() and @has_sorted_out(@voter(@voters.entries.first).time() + @window + 1)
}

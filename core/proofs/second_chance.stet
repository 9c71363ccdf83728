part of combiner

spec fn Combiner.voter(self, place: Int) -> Entry { @voters.entries.item(place) }

// The voters are damaged, aren't muted, and keep behind the other receptions. The voted packets are
// so far behind those that none of them can give the same packet within a window.
spec fn Combiner.has_voters_in_step(self) -> Bool {
  latest = @delivered.voted.latest()
  @voters.indexed == @voters.entries.end
    and (@vote_distance > 0 or @voters.entries.end == 0)
    and @voters.horizon <= @queue.horizon
    and (latest == start_of_time or latest + @window < @queue.horizon)
    and (every place in @timeline.entries.first..@timeline.entries.end {
      entry = @timeline.entries.item(place)
      entry.stage is :vacant
        or (entry.time() + 1 >= @voters.horizon and entry.time() > latest + @window)
    })
    and every place in @voters.entries.first..@voters.entries.end {
      voter = @voters.entries.item(place)
      voter.time() >= latest
        and voter.time() + 2 * @window >= @delivered.direct.latest()
        and (voter.stage is :vacant
          or (voter.stage is :waiting
            and voter.is_screened(@muted)
            and not @checksum.is_intact(voter.bytes.bytes())))
    }
}

// Each reception from before this time has its outcome, or is a voter.
spec fn Combiner.has_sorted_out(self, time: Int) -> Bool {
  time <= @queue.horizon and every place in @timeline.entries.first..@timeline.entries.end {
    @entry(place).stage is :vacant or @entry(place).time() >= time
  }
}

spec fn Combiner.has_voted_before(self, time: Int) -> Bool {
  every place in @voters.entries.first..@voters.entries.end { @voter(place).time() >= time }
}

// The receptions that aren't voters are just as they were, and so are the packets that they can
// match.
spec fn Combiner.differs_only_by_votes(self, before: Combiner) -> Bool {
  identical(@timeline, before.timeline)
    and identical(@queue, before.queue)
    and @turn_place == before.turn_place
    and @delivered.differs_only_by_votes(before.delivered)
}

// The first voter heads the group, and other gateways heard the rest up to a window later.
spec fn Combiner.has_panel(self) -> Bool {
  head = @voters.entries.first
  @group.members.first() == head
    and has_each_gateway_once(@group.members, @voters.entries)
    and every member in @group.members {
      head <= member < @voters.entries.end
        and @voter(member).time() <= @voter(head).time() + @window
    }
}

spec fn Combiner.is_ready_for_vote(self) -> Bool {
  @has_panel() and @has_sorted_out(@voter(@voters.entries.first).time() + @window + 1)
}

proof fn vote_is_right(added: Outcome, terms: Terms) {
  require terms.may_vote
  require added is :delivered(delivery)
    and is_sound_vote(
      repair_in(delivery),
      terms.checksum,
      source_bytes(delivery.sources),
      terms.min_unspent_bits,
    )
    and delivery.payload_size == delivery.packet.size - terms.checksum.width / 8
  claim added is :delivered(delivery) and is_recovered(delivery, terms)

  if added is :delivered(delivery) and delivery.voted_bits == 0 {
    voting.open_vote_is_a_repair(
      repair_in(delivery),
      terms.checksum,
      source_bytes(delivery.sources),
      terms.min_unspent_bits,
    )
  }
}

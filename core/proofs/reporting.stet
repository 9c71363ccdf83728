part of combiner

// It's the group's turn, and this is its packet.
spec fn Combiner.is_ready_to_deliver(self, origin: Origin, found: Solution) -> Bool {
  seed = @group.members.first() else return false
  match origin {
    :direct => seed == @turn_place
      and @is_ready_for_turn()
      and has_each_gateway_once(@group.members, @timeline.entries)
      and @is_solved_by(found)
      and every member in @group.members {
        seed <= member < @timeline.indexed and @is_within_window(member) and not @is_muted(member)
      }
    :rescued => @group.members.size == 1
      and @is_ready_to_deliver_alone(origin, seed)
      and found.packet == @entry(seed).bytes
      and @is_solved_by(found)
    :voted => @is_ready_for_vote() and @is_voted_for(found)
  }
}

spec fn Combiner.is_ready_to_deliver_alone(self, origin: Origin, place: Int) -> Bool {
  match origin {
    :direct => place == @turn_place and @is_ready_for_turn() and @entry(place).stage is :intact
    :rescued => @is_ready_to_expire(place) and @entry(place).stage is :in_reserve
    :voted => false
  }
}

spec fn Combiner.is_voted_for(self, found: Solution) -> Bool {
  Solution { packet, disputed_bits, voted_bits } = found
  unspent_bits = Size.of(@checksum.width - disputed_bits + voted_bits) else return false
  is_sound_vote(
    Repair { packet: packet.bytes(), disputed_bits, voted_bits, unspent_bits },
    @checksum,
    copies_of(@group.members, @voters.entries),
    @min_unspent_bits,
  )
}

// The group's first member has its outcome, and what its origin mustn't change is as it was.
spec fn Combiner.has_delivered(self, before: Combiner, origin: Origin, found: Solution) -> Bool {
  seed = before.group.members.first() else return false
  match origin {
    :direct => @timeline.is_like(before.timeline)
      and @entry(seed).stage is :vacant
      and @delivered.direct.has_since(found.packet.bytes(), @entry(seed).time() - @window)
    :rescued => has_vacated(@timeline, before.timeline, seed)
    :voted => @differs_only_by_votes(before)
      and @voters.is_like(before.voters)
      and @voter(seed).stage is :vacant
  }
}

// Just this entry has changed, and has given up its reception.
spec fn has_vacated(after: Timeline, before: Timeline, place: Int) -> Bool {
  after.is_like(before)
    and differ_only_at(after.entries, before.entries, place)
    and after.entries.item(place).stage is :vacant
}

// The packet is within a window of the entry, at that distance, which is 0 if the entry is intact.
spec fn Combiner.is_matched(self, place: Int, found: Match) -> Bool {
  entry = @entry(place)
  sent = @delivered.history.get(found.packet_number) else return false
  entry.time() - @window <= sent.time <= entry.time() + @window
    and entry.bytes.bytes().size == sent.bytes.size
    and found.bit_errors == differing_bits(entry.bytes.bytes(), sent.bytes)
    and if entry.stage is :in_reserve { found.bit_errors == 0 }
}

spec fn are_marked(timeline: Timeline, packets: [Sent], radius: Int, window: Int) -> Bool {
  every place in timeline.entries.first..timeline.entries.end {
    entry = timeline.entries.item(place)
    entry.stage is :vacant or is_marked(entry, packets, radius, window)
  }
}

proof fn timeline_stays_marked(
  after: Timeline,
  before: Timeline,
  packets: [Sent],
  sent: Sent,
  packet: Packed,
  reach: Reach,
  window: Int,
) {
  require after.is_like(before), are_marked(before, packets, reach.radius, window)
  require sent.bytes == packet.bytes(), reach.until == sent.time + window
  require every place in after.entries.first..after.entries.end {
    is_offered(after.entries.item(place), before.entries.item(place), packets.size, packet, reach)
  }

  claim every place in after.entries.first..after.entries.end {
    entry = after.entries.item(place)
    if entry.stage is not :vacant { is_marked(entry, packets + [sent], reach.radius, window) }
  } by {
    // Each entry keeps its mark, unless the new packet is at least as close.
    marks.marks_stay_true(
      after.entries.item(place),
      before.entries.item(place),
      packets,
      sent,
      reach.radius,
      window,
    )
  }
}

part of combiner

// It's the group's turn, and this is its packet.
spec fn Combiner.is_ready_to_deliver(self, origin: Origin, found: Solution) -> Bool {
  seed = @group.members.first() else return false
  match origin {
    :direct => seed == @turn_place
      and @is_ready_for_turn()
      and has_each_gateway_once(@group.members, @timeline.entries)
      and @is_solved_by(found)
      and every member in @group.members {
        seed <= member < @timeline.indexed and @is_within_window(member) and not @is_muted(member)
      }
    :rescued => @group.members.size == 1
      and @is_ready_to_deliver_alone(origin, seed)
      and found.packet == @entry(seed).bytes
      and @is_solved_by(found)
    :voted => @is_ready_for_vote() and @is_voted_for(found)
  }
}

spec fn Combiner.is_ready_to_deliver_alone(self, origin: Origin, place: Int) -> Bool {
  match origin {
    :direct => place == @turn_place and @is_ready_for_turn() and @entry(place).stage is :intact
    :rescued => @is_ready_to_expire(place) and @entry(place).stage is :in_reserve
    :voted => false
  }
}

spec fn Combiner.is_voted_for(self, found: Solution) -> Bool {
  Solution { packet, disputed_bits, voted_bits } = found
  unspent_bits = Size.of(@checksum.width - disputed_bits + voted_bits) else return false
  is_sound_vote(
    Repair { packet: packet.bytes(), disputed_bits, voted_bits, unspent_bits },
    @checksum,
    copies_of(@group.members, @voters.entries),
    @min_unspent_bits,
  )
}

// The group's first member has its outcome, and what its origin mustn't change is as it was.
spec fn Combiner.has_delivered(self, before: Combiner, origin: Origin, found: Solution) -> Bool {
  seed = before.group.members.first() else return false
  match origin {
    :direct => @timeline.is_like(before.timeline)
      and @entry(seed).stage is :vacant
      and @delivered.direct.has_since(found.packet.bytes(), @entry(seed).time() - @window)
    :rescued => has_vacated(@timeline, before.timeline, seed)
    :voted => @differs_only_by_votes(before)
      and @voters.is_like(before.voters)
      and @voter(seed).stage is :vacant
  }
}

// They were heard together, each is a copy of the packet, and a muted one is the packet itself.
spec fn are_sources_of(sources: [Matched], sent: Sent, time: Moment, terms: Terms) -> Bool {
  are_heard_together(sources, time, terms.window) and every source in sources {
    is_copy_of(source, sent, terms)
      and if terms.muted.has(source.reception.gateway) {
        sources.size == 1 and source.reception.bytes == sent.bytes
      }
  }
}

// Just this entry has changed, and has given up its reception.
spec fn has_vacated(after: Timeline, before: Timeline, place: Int) -> Bool {
  after.is_like(before)
    and differ_only_at(after.entries, before.entries, place)
    and after.entries.item(place).stage is :vacant
}

// The packet is within a window of the entry, at that distance, which is 0 if the entry is intact.
spec fn Combiner.is_matched(self, place: Int, found: Match) -> Bool {
  entry = @entry(place)
  sent = @delivered.history.get(found.packet_number) else return false
  entry.time() - @window <= sent.time <= entry.time() + @window
    and entry.bytes.bytes().size == sent.bytes.size
    and found.bit_errors == differing_bits(entry.bytes.bytes(), sent.bytes)
    and if entry.stage is :in_reserve { found.bit_errors == 0 }
}

spec fn are_marked(timeline: Timeline, packets: [Sent], radius: Int, window: Int) -> Bool {
  every place in timeline.entries.first..timeline.entries.end {
    entry = timeline.entries.item(place)
    entry.stage is :vacant or is_marked(entry, packets, radius, window)
  }
}

// The packet is the last direct one, the others have all left their marks, and every entry that it
// could mark has been indexed.
spec fn is_ready_for_marks(
  timeline: Timeline,
  delivered: Delivered,
  recent_place: Int,
  packet: Packed,
  radius: Int,
) -> Bool {
  (history, window) = (delivered.direct.history, delivered.window)
  sent = history.last() else return false
  recent_place == history.size - 1
    and sent.bytes == packet.bytes()
    and are_marked(timeline, history[..recent_place], radius, window)
    and every place in timeline.entries.first..timeline.entries.end {
      time = timeline.entries.item(place).time()
      time >= sent.time - window and (place < timeline.indexed or time > sent.time + window)
    }
}

spec fn differs_only_by_marks(after: Timeline, before: Timeline) -> Bool {
  after.is_like(before)
    and (every filter: Filter { after.holds(filter) == before.holds(filter) })
    and every place in after.entries.first..after.entries.end {
      entry = after.entries.item(place)
      entry == Entry { ..before.entries.item(place), mark: entry.mark, distance: entry.distance }
    }
}

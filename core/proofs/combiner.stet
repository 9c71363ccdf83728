part of combiner

spec fn Combiner.entry(self, place: Int) -> Entry { @timeline.entries.item(place) }

spec fn Combiner.is_muted(self, place: Int) -> Bool { @muted.has(@entry(place).gateway) }

// The queue, the timeline and the recent packets agree on how far the stream has got.
spec fn Combiner.is_in_step(self) -> Bool {
  latest = @delivered.direct.latest()
  @queue.horizon == @timeline.horizon
    and @timeline.entries.first <= @turn_place <= @timeline.indexed
    and @mark_radius < unmarked
    and (latest == start_of_time or latest + @window < @queue.horizon)
    and every place in @timeline.entries.first..@timeline.entries.end {
      entry = @timeline.entries.item(place)
      entry.time() + @window >= latest
        and (if place < @turn_place {
          entry.stage is not :waiting | :intact
        } else {
          entry.time() >= latest
        })
        and (if place < @timeline.indexed {
          entry.is_tested(@checksum) and entry.is_screened(@muted)
        } else {
          entry.time() > latest + @window
        })
        and (entry.stage is :vacant
          or is_marked(entry, @delivered.direct.history, @mark_radius, @window))
    }
}

// The rescued packets are over a window behind any turn that's still to come.
spec fn Combiner.has_rescues_in_step(self) -> Bool {
  latest = @delivered.rescued.latest()
  (latest == start_of_time or latest + @window < @queue.horizon)
    and (every place in @timeline.entries.first..@timeline.entries.end {
      entry = @timeline.entries.item(place)
      if place < @turn_place {
        entry.stage is :vacant or entry.time() >= latest
      } else {
        entry.time() > latest + @window
      }
    })
    and @has_voted_before(latest - @window)
}

// It's the earliest without an outcome, and every turn up to a window after it has been taken.
spec fn Combiner.is_ready_to_expire(self, place: Int) -> Bool {
  time = @entry(place).time()
  @timeline.entries.first <= place < @turn_place
    and @entry(place).stage is :left_over | :in_reserve
    and time + @window < @queue.horizon
    and (@turn_place == @timeline.entries.end or @entry(@turn_place).time() > time + @window)
    and @has_sorted_out(time)
    and @has_voted_before(time - @window)
}

spec fn Combiner.has_nothing_before(self, time: Int) -> Bool {
  every place in @timeline.entries.first..@timeline.entries.end { @entry(place).time() >= time }
}

spec fn Combiner.is_indexed_before(self, time: Int) -> Bool {
  every place in @timeline.indexed..@timeline.entries.end { @entry(place).time() >= time }
}

// All that's within a window of the seed has been indexed, and all that's earlier has expired.
spec fn Combiner.is_ready_for_turn(self) -> Bool {
  time = @entry(@turn_place).time()
  @turn_place < @timeline.indexed
    and time + @window < @queue.horizon
    and @has_nothing_before(time - @window)
    and @is_indexed_before(time + @window + 1)
    and @has_voted_before(time - 2 * @window)
}

spec fn Combiner.has_damaged_neighbors(self) -> Bool {
  every near in @neighbors {
    @turn_place < near.place < @timeline.indexed
      and @entry(near.place).stage is :waiting
      and @is_within_window(near.place)
  }
}

spec fn Combiner.is_within_window(self, place: Int) -> Bool {
  @entry(place).time() <= @entry(@turn_place).time() + @window
}

spec fn are_left_over(after: Timeline, before: Timeline, members: [Size], cause: Cause) -> Bool {
  (every filter: Filter { after.holds(filter) == before.holds(filter) })
    and every place in after.entries.first..after.entries.end {
      (entry, earlier) = (after.entries.item(place), before.entries.item(place))
      entry == earlier
        or (members.has(place)
          and earlier.stage is :waiting | :left_over
          and entry == Entry { ..earlier, stage: :left_over, cause })
    }
}

// The members' receptions have moved from the timeline to the sources, in order.
spec fn are_taken(
  sources: [Matched],
  members: [Size],
  packet: Packed,
  after: Timeline,
  before: Timeline,
) -> Bool {
  sources.size == members.size
    and (every filter: Filter {
      after.holds(filter) + count_sources(sources, filter) == before.holds(filter)
    })
    and (every at, source in sources {
      is_reception_of(source.reception, before.entries.item(members[at]))
        and after.entries.item(members[at]).stage is :vacant
        and source.reception.bytes.size == packet.bytes().size
        and source.bit_errors == differing_bits(source.reception.bytes, packet.bytes())
    })
    and every place in after.entries.first..after.entries.end {
      (members.has(place) and after.entries.item(place).stage is :vacant)
        or after.entries.item(place) == before.entries.item(place)
    }
}

spec fn as_surplus(sources: [Matched], packet_number: Size) -> [Outcome] {
  claim every filter: Filter { mentions(result, filter) == count_sources(sources, filter) }
  claim every cell: Cell { score(result, cell) == score_sources(sources, cell) }

  sources.map(matched => Outcome.surplus(Surplus { packet_number, matched }))
}

pub proof fn ids_are_used_once(combiner: Combiner) {
  claim every filter: Filter { holds(combiner, filter) >= 0 }
  claim every id: Int {
    holds(combiner, :with_id(id)) + mentions(combiner.reported, :with_id(id))
      == Int(0 <= id < combiner.next_id)
  } by {
    id_is_counted_once(combiner.accepted, id)
  }
}

proof fn id_is_counted_once(accepted: [Reception], id: Int) {
  require every at, heard in accepted { heard.id == at }
  claim count_receptions(accepted, :with_id(id)) == Int(0 <= id < accepted.size)
  decreases accepted.size

  if accepted.size > 0 { id_is_counted_once(accepted[..accepted.size - 1], id) }
}

pub proof fn finished_combiner_is_empty(combiner: Combiner) {
  require combiner.horizon() == end_of_time, combiner.is_settled()
  claim every filter: Filter { holds(combiner, filter) == 0 }
}

pub proof fn muted_reception_is_settled(combiner: Combiner, heard: Reception) {
  require combiner.is_settled(), terms_of(combiner).muted.has(heard.gateway)
  require heard.time.micros() + 2 * terms_of(combiner).window < combiner.horizon()
  claim holds(combiner, :exactly(heard)) == 0
}

spec fn are_right(outcomes: [Outcome], terms: Terms, packets: [Sent]) -> Bool {
  every each in outcomes { is_right(each, terms, packets) }
}

spec fn is_repair(
  packet: [u8],
  disputed_bits: Int,
  checksum: Checksum,
  copies: [[u8]],
  min_unspent_bits: Int,
) -> Bool {
  are_comparable(copies, checksum)
    and puzzle_of(checksum, copies).allows(packet)
    and is_only_solution(packet, checksum, copies)
    and disputed_bits == count_ones(disputes_of(copies))
    and checksum.width - disputed_bits >= min_unspent_bits
}

// It's the repair of the group's copies, and an intact one is only delivered by itself.
spec fn Combiner.is_solved_by(self, found: Solution) -> Bool {
  (packet, copies) = (found.packet.bytes(), copies_of(@group.members, @timeline.entries))
  is_repair(packet, found.disputed_bits, @checksum, copies, @min_unspent_bits)
    and found.voted_bits == 0
    and every member in @group.members {
      bytes = @entry(member).bytes.bytes()
      (@group.members.size == 1 and bytes == packet) or not @checksum.is_intact(bytes)
    }
}

proof fn intact_copy_is_a_repair(bytes: [u8], checksum: Checksum, min_unspent_bits: Int) {
  require bytes.size >= checksum.width / 8, min_unspent_bits <= checksum.width
  require checksum.is_intact(bytes) or not checksum.is_proved_for(bytes.size)
  claim is_repair(bytes, 0, checksum, [bytes], min_unspent_bits)

  repair.one_copy_has_no_disputes(bytes)
  prove every other: Candidate {
    if puzzle_of(checksum, [bytes]).allows(other.bytes) { other.bytes == bytes }
  } by {
    prove every at in 0..bytes.size { other.bytes[at] == bytes[at] }
  }
}

proof fn surplus_is_right(
  reported: [Outcome],
  sources: [Matched],
  packet_number: Size,
  terms: Terms,
) {
  spec packets = packets_in(reported)

  require packet_number < packets.size,
    every source in sources { is_copy_of(source, packets[packet_number], terms) }

  spec surplus = as_surplus(sources, packet_number)
  claim are_right(surplus, terms, packets) and packets_in(surplus).size == 0
  claim packets_in(reported + surplus) == packets
}

// It's a sound repair that no other choice matches, or a sound vote where those are allowed.
spec fn is_recovered(delivery: Delivery, terms: Terms) -> Bool {
  opaque

  is_sound_delivery(delivery, terms.checksum, terms.min_unspent_bits)
    and if delivery.voted_bits == 0 {
      is_only_solution(delivery.packet, terms.checksum, source_bytes(delivery.sources))
    } else {
      terms.may_vote
    }
}

proof fn repair_is_right(added: Outcome, terms: Terms) {
  require added is :delivered(delivery)
    and is_repair(
      delivery.packet,
      delivery.disputed_bits,
      terms.checksum,
      source_bytes(delivery.sources),
      terms.min_unspent_bits,
    )
    and delivery.unspent_bits == terms.checksum.width - delivery.disputed_bits
    and delivery.payload_size == delivery.packet.size - terms.checksum.width / 8
    and delivery.voted_bits == 0
  claim added is :delivered(delivery) and is_recovered(delivery, terms)

  if added is :delivered(delivery) {
    repair.allowed_packet_is_sound(delivery.packet, terms.checksum, source_bytes(delivery.sources))
  }
}

proof fn delivery_is_right(reported: [Outcome], added: Outcome, terms: Terms) {
  spec packets = packets_in(reported)

  require are_right(reported, terms, packets), respects_muting(added, terms.muted)
  require added is :delivered(delivery)
    and is_recovered(delivery, terms)
    and delivery.number == packets.size
    and are_heard_together(delivery.sources, delivery.time, terms.window)
    and every source in delivery.sources { is_copy_of(source, sent_as(delivery), terms) }

  claim packets_in(reported + [added]) == packets + packet_in(added)
  claim are_right(reported + [added], terms, packets + packet_in(added))
}

// Once the stream is finished, each intact reception's bytes have been delivered.
pub proof fn intact_reception_is_delivered(combiner: Combiner, heard: Reception) {
  spec terms = terms_of(combiner)

  require combiner.accepted.has(heard), terms.checksum.is_intact(heard.bytes)
  require holds(combiner, :exactly(heard)) == 0

  claim any sent in packets_in(combiner.reported) { stands_for(sent, heard, terms) }

  prove count_receptions(combiner.accepted, :exactly(heard)) > 0
  if combiner.reported.first_where(each => each.mentions(:exactly(heard)) > 0) is some(outcome) {
    if outcome is :delivered(delivery) {
      prove any source in delivery.sources { source.reception.count(:exactly(heard)) > 0 }
    }
  }
}

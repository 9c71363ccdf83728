// Gives receptions their outcomes, and tallies them.
part of combiner

// Delivers the group's packet, unless the same one was delivered within a window of its first
// member. Then the members are surplus copies of that one. It's inline so that a caller that knows
// the origin doesn't pay for testing it.
inline fn Combiner.deliver(
  edit self,
  origin: Origin,
  take found: Solution,
  edit outcomes: List<Outcome>,
  earlier: History,
) {
  proved require @reported == earlier + outcomes and @is_ready_to_deliver(origin, found)
  claim @reported == earlier + outcomes and @has_delivered(old self, origin, found)

  edit timeline = if origin is :voted { @voters } else { @timeline }
  seed = timeline.entries.at(@group.members[0])
  prove seed == timeline.entries.item(@group.members[0])
  (time, micros, marked_distance) = (seed.heard_at, seed.time(), seed.distance)
  spec entries = timeline.entries
  sources = take_sources(edit timeline, @group.members, found.packet, edit @tallier, edit @tallies)
  @reported_count += sources.size
  spec sent = Sent { number: @delivered.count, time: micros, bytes: found.packet.bytes() }
  spec terms = terms_of(old self)
  prove count_sources(sources, :all) == sources.size
  prove source_bytes(sources) == copies_of(@group.members, entries)
  prove are_sources_of(sources, sent, time, terms)
  prove @delivered.is_due(origin, micros)
  sketch = Sketch(found.packet)

  // If a direct packet had been delivered, its seed would have a mark at least as close as it.
  is_new = origin is :direct
    and sources[0].bit_errors <= @mark_radius
    and sources[0].bit_errors < marked_distance
  if not is_new
      and @delivered.match_same(origin, micros, found.packet, sketch, sources) is some(same) {
    spec surplus = as_surplus(sources, same)
    proof surplus_is_right(@reported, sources, same, terms)
    report_surplus(same, sources, edit outcomes)
    @reported = proof_only(@reported + surplus)
    return
  }

  spec direct = @delivered.direct.history
  proof if is_new {
    mark_is_closest(entries.item(@turn_place), direct, @mark_radius, @window)
  }

  number = @delivered.count
  recent_place = @delivered.add(origin, micros, found.packet, sketch, sources)
  if origin is :direct {
    update_marks(edit @timeline, @delivered, recent_place, found.packet, sketch, @mark_radius)
  }

  outcome: Outcome = :delivered(delivery_of(found, number, time, sources, @checksum))
  proof {
    if origin is :voted { vote_is_right(outcome, terms) } else { repair_is_right(outcome, terms) }
    delivery_is_right(@reported, outcome, terms)
  }

  @reported = proof_only(@reported + [outcome])
  outcomes.push(outcome)
}

simd fn Combiner.deliver_intact(
  edit self,
  origin: Origin,
  place: Size,
  edit outcomes: List<Outcome>,
  earlier: History,
) {
  proved require @reported == earlier + outcomes and @is_ready_to_deliver_alone(origin, place)
  claim @reported == earlier + outcomes and @timeline.is_like(old @timeline)
  claim @entry(place).stage is :vacant
  claim if origin is :rescued {
    differ_only_at(@timeline.entries, old @timeline.entries, place)
  }

  @group.start(place)
  prove @timeline.entries.at(place) == @entry(place)
  prove copies_of(@group.members, @timeline.entries) == [@entry(place).bytes.bytes()]
  proof intact_copy_is_a_repair(@entry(place).bytes.bytes(), @checksum, @min_unspent_bits)
  found = Solution { packet: @timeline.entries.at(place).bytes, disputed_bits: 0 }
  @deliver(origin, found, edit outcomes, earlier)
}

// Gives up the members' receptions, as copies of this packet, and tallies them.
inline fn take_sources(
  edit timeline: Timeline,
  members: [Size],
  packet: Packed,
  edit tallier: Tallier,
  edit tallies: Map<Gateway, Tally>,
) -> List<Matched> {
  proved require every member in members { timeline.entries.first <= member < timeline.indexed }
  claim timeline.is_like(old timeline)
    and are_taken(result, members, packet, timeline, old timeline)
  claim every cell: Cell {
    tallied(tallies, cell) == tallied(old tallies, cell) + score_sources(result, cell)
  }

  var sources = List<Matched>()
  sources.reserve_exact(members.size)
  for done, member in members {
    invariant timeline.is_like(old timeline)
      and are_taken(sources, members[..done], packet, timeline, old timeline)

    bit_errors =
      distance(timeline.entries.at(member).bytes, packet) else panic("a group's sizes differ")
    matched = Matched { reception: timeline.take_out(member), bit_errors }
    tallier.record_match(edit tallies, matched)
    sources.push(matched)
  }

  sources
}

inline fn report_surplus(
  packet_number: Size,
  take sources: List<Matched>,
  edit outcomes: List<Outcome>,
) {
  claim outcomes == old outcomes + as_surplus(sources, packet_number)

  for matched in take sources { outcomes.push(:surplus(Surplus { packet_number, matched })) }
}

// Lets the direct packet that was just added mark the entries that are close to it.
inline fn update_marks(
  edit timeline: Timeline,
  delivered: Delivered,
  recent_place: Size,
  packet: Packed,
  sketch: Sketch,
  radius: u8,
) {
  proved require is_ready_for_marks(timeline, delivered, recent_place, packet, radius)
  proved require sketch.is_of(packet.bytes())
  claim are_marked(timeline, delivered.direct.history, radius, delivered.window)
  claim differs_only_by_marks(timeline, old timeline)

  (time, window) = (delivered.direct.time(recent_place), delivered.window)
  spec packets = delivered.direct.history[..recent_place]
  spec sent = delivered.direct.history[recent_place]
  prove delivered.direct.history == packets + [sent]
  reach = Reach { since: time - window, until: time + window, radius }
  timeline.mark_copies(recent_place, packet, sketch, reach)
  prove every place in timeline.entries.first..timeline.entries.end {
    entry = timeline.entries.item(place)
    if entry.stage is not :vacant { is_marked(entry, packets + [sent], radius, window) }
  } by {
    // Each entry keeps its mark, unless the new packet is at least as close.
    (after, before) = (timeline.entries.item(place), (old timeline).entries.item(place))
    marks.marks_stay_true(after, before, packets, sent, radius, window)
  }
}

inline fn delivery_of(
  take found: Solution,
  number: Size,
  time: Moment,
  take sources: List<Matched>,
  checksum: Checksum,
) -> Delivery {
  packet = found.packet.into_bytes()
  Delivery {
    number,
    time,
    payload_size: packet.size - checksum.size(),
    packet,
    sources,
    disputed_bits: found.disputed_bits,
    voted_bits: found.voted_bits,
    unspent_bits: checksum.width - found.disputed_bits + found.voted_bits,
  }
}

// Reports a leftover as a surplus copy of the packet that it has been matched with.
inline fn Combiner.report_copy(
  edit self,
  place: Size,
  found: Match,
  edit outcomes: List<Outcome>,
  earlier: History,
) {
  proved require @reported == earlier + outcomes and @is_ready_to_expire(place)
  proved require @is_matched(place, found)
  claim @reported == earlier + outcomes and has_vacated(@timeline, old @timeline, place)

  matched = Matched { reception: @timeline.take_out(place), bit_errors: found.bit_errors }
  @tallier.record_match(edit @tallies, matched)
  proof words.only_equals_have_no_distance(
    matched.reception.bytes,
    packets_in(@reported)[found.packet_number].bytes,
  )
  outcome: Outcome = :surplus(Surplus { packet_number: found.packet_number, matched })
  prove is_right(outcome, terms_of(old self), packets_in(@reported))
  prove packets_in(@reported + [outcome]) == packets_in(@reported)
  @reported = proof_only(@reported + [outcome])
  @reported_count += 1
  outcomes.push(outcome)
}

// Reports a leftover or a voter as lost, with the cause that its entry has.
inline fn Combiner.lose(
  edit self,
  place: Size,
  is_voter: Bool,
  edit outcomes: List<Outcome>,
  earlier: History,
) {
  proved require @reported == earlier + outcomes
  proved require if is_voter {
    @voters.entries.first <= place < @voters.entries.end
  } else {
    @is_ready_to_expire(place) and @entry(place).stage is :left_over
  }

  claim @reported == earlier + outcomes
  claim if is_voter {
    has_vacated(@voters, old @voters, place) and @differs_only_by_votes(old self)
  } else {
    has_vacated(@timeline, old @timeline, place)
  }

  edit timeline = if is_voter { @voters } else { @timeline }
  cause = timeline.entries.at(place).cause
  reception = timeline.take_out(place)
  @tallier.record_loss(edit @tallies, reception.gateway)
  outcome: Outcome = :lost(Loss { reception, cause })
  prove is_right(outcome, terms_of(old self), packets_in(@reported))
  prove packets_in(@reported + [outcome]) == packets_in(@reported)
  @reported = proof_only(@reported + [outcome])
  @reported_count += 1
  outcomes.push(outcome)
}

// A muted gateway's intact reception is held in reserve, while the others recover what they can. If
// they don't deliver its packet, it's rescued: delivered by itself, so that the packet isn't lost.
//
// That's only known after two windows, when later packets may have come out. A Recent keeps its
// packets in order of time, so the rescued ones have their own.
part of combiner

simd fn Combiner.report_reserve(
  edit self,
  place: Size,
  edit outcomes: List<Outcome>,
  earlier: History,
) {
  proved require @reported == earlier + outcomes and @is_ready_for_rescue(place)
  claim @reported == earlier + outcomes and @entry(place).stage is :vacant
  claim @timeline.is_like(old @timeline)
    and differ_only_at(@timeline.entries, old @timeline.entries, place)

  reserve = @timeline.entries.at(place)
  prove reserve == @entry(place)
  (time, packet) = (reserve.heard_at, copy reserve.bytes)
  (since, until) = (time.micros() - @window, time.micros() + @window)
  sketch = Sketch(packet)

  // It's only a copy of the same bytes, but is one even if its gateway has heard them already.
  same = match_copy(edit @recent, edit @rescued, reserve, 0, @mark_radius, @window)?.packet_number
    else find_same(edit @recent, edit @rescued, packet, sketch, since, until)
  sources = take_sources(edit @timeline, [place], packet, edit @tallier, edit @tallies)
  @reported_count += 1
  prove count_sources(sources, :all) == 1
  prove source_bytes(sources) == [packet.bytes()]
  spec sent = Sent { number: @packet_count, time: time.micros(), bytes: packet.bytes() }
  spec terms = terms_of(old self)
  if same is some(packet_number) {
    spec surplus = as_surplus(sources, packet_number)
    proof packets_keep_their_numbers(
      packets_in(@reported),
      @recent.history,
      @voted.history,
      @rescued.history,
    )
    proof words.only_equals_have_no_distance(
      packet.bytes(),
      packets_in(@reported)[packet_number].bytes,
    )
    proof surplus_is_right(sources, packet_number, terms, packets_in(@reported))
    prove packets_in(@reported + surplus) == packets_in(@reported)
    report_surplus(packet_number, sources, edit outcomes)
    @reported = proof_only(@reported + surplus)
    return
  }

  // A voter may still be a window earlier than this, and looks back one more.
  @rescued.forget_before(since - @window)
  recent_place = @rescued.add(@packet_count, time.micros(), packet, sketch)
  note_sources(edit @rescued, recent_place, sources)
  outcome: Outcome = :delivered(Delivery {
    number: @packet_count,
    time,
    payload_size: packet.size() - @checksum.size(),
    packet: packet.into_bytes(),
    sources,
    disputed_bits: 0,
    unspent_bits: @checksum.width,
  })

  proof {
    intact_copy_is_a_repair(sent.bytes, @checksum, @min_unspent_bits)
    repair_is_right(outcome, terms)
    delivery_is_right(@reported, outcome, terms)
    packet_is_new(
      packets_in(@reported),
      @recent.history,
      @voted.history,
      old @rescued.history,
      sent,
      @window,
    )
  }

  @reported = proof_only(@reported + [outcome])
  @packet_count += 1
  outcomes.push(outcome)
}

data Match { packet_number: Size, bit_errors: Size }

// Finds the closest packet that the entry's gateway hasn't heard, rescued or not, or the latest of
// several. That gateway then counts as having heard it.
inline fn match_copy(
  edit recent: Recent,
  edit rescued: Recent,
  entry: Entry,
  limit: Size,
  mark_radius: u8,
  window: Window,
) -> Match? {
  spec since = entry.time() - window
  proved require since >= recent.forgotten and since >= rescued.forgotten
  proved require mark_radius < unmarked and is_marked(entry, recent.history, mark_radius, window)
  claim recent.is_like(old recent) and rescued.is_like(old rescued)
  claim if result is some(found) {
    is_match_in(recent.history, found, entry, since, limit)
      or is_match_in(rescued.history, found, entry, since, limit)
  }

  usual = recent.nearest_to(entry, limit, mark_radius, window)
  if not rescued.is_empty() and rescued.search(entry, entry.time() - window, limit) is some(found) {
    is_beaten = usual is some(rival)
      and (rival.distance, -recent.time(rival.place)) < (found.distance, -rescued.time(found.place))
    if not is_beaten { return note_match(edit rescued, found, entry.gateway) }
  }

  note_match(edit recent, try usual, entry.gateway)
}

inline fn note_match(edit packets: Recent, nearest: Nearest, gateway: Gateway) -> Match {
  packets.add_copy(nearest.place, gateway)
  Match { packet_number: packets.packet_number(nearest.place), bit_errors: nearest.distance }
}

// Returns the number that the latest packet with these bytes was delivered with, rescued or not.
inline fn find_same(
  edit recent: Recent,
  edit rescued: Recent,
  packet: Packed,
  sketch: Sketch,
  since: Time,
  until: Time,
) -> Size? {
  proved require since >= recent.forgotten and since >= rescued.forgotten
  proved require sketch.is_of(packet.bytes())
  claim recent.is_just_like(old recent) and rescued.is_just_like(old rescued)

  usual = recent.find(packet, sketch, since, until).map(place => recent.packet_number(place))
  found = rescued.find(packet, sketch, since, until) else return usual
  packet_number = rescued.packet_number(found)

  // Two of them are over a window apart, so the later one came out last.
  if usual is some(rival) { max(rival, packet_number) } else { packet_number }
}

// A muted gateway's intact reception is held in reserve, while the others recover what they can. If
// they don't deliver its packet, it's rescued: delivered by itself, so that the packet isn't lost.
part of combiner

simd fn Combiner.report_reserve(
  edit self,
  place: Size,
  edit outcomes: List<Outcome>,
  earlier: History,
) {
  proved require @reported == earlier + outcomes and @is_ready_for_rescue(place)
  claim @reported == earlier + outcomes and @entry(place).stage is :vacant
  claim @timeline.is_like(old @timeline)
    and differ_only_at(@timeline.entries, old @timeline.entries, place)

  reserve = @timeline.entries.at(place)
  prove reserve == @entry(place)
  (time, packet) = (reserve.heard_at, copy reserve.bytes)
  sketch = Sketch(packet)

  // It's only a copy of the same bytes, but is one even if its gateway has heard them already.
  unheard = @delivered.match_copy(reserve, 0, @mark_radius)
  sources = take_sources(edit @timeline, [place], packet, edit @tallier, edit @tallies)
  @reported_count += 1
  prove count_sources(sources, :all) == 1
  prove source_bytes(sources) == [packet.bytes()]
  spec sent = Sent { number: @delivered.count, time: time.micros(), bytes: packet.bytes() }
  spec terms = terms_of(old self)
  same = unheard?.packet_number
    else @delivered.match_same(:rescued, time.micros(), packet, sketch, sources)
  if same is some(packet_number) {
    spec surplus = as_surplus(sources, packet_number)
    proof words.only_equals_have_no_distance(
      packet.bytes(),
      packets_in(@reported)[packet_number].bytes,
    )
    proof surplus_is_right(sources, packet_number, terms, packets_in(@reported))
    prove packets_in(@reported + surplus) == packets_in(@reported)
    report_surplus(packet_number, sources, edit outcomes)
    @reported = proof_only(@reported + surplus)
    return
  }

  _ = @delivered.add(:rescued, time.micros(), packet, sketch, sources)
  outcome: Outcome = :delivered(Delivery {
    number: @delivered.count - 1,
    time,
    payload_size: packet.size() - @checksum.size(),
    packet: packet.into_bytes(),
    sources,
    disputed_bits: 0,
    unspent_bits: @checksum.width,
  })

  proof {
    intact_copy_is_a_repair(sent.bytes, @checksum, @min_unspent_bits)
    repair_is_right(outcome, terms)
    delivery_is_right(@reported, outcome, terms)
  }

  @reported = proof_only(@reported + [outcome])
  outcomes.push(outcome)
}

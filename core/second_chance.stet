// The receptions that would have been lost take turns again, and vote in panels.
//
// One's turn comes after three windows, when it's known which of those up to a window later would
// have been lost too. Voted packets are kept apart from the others, and no vote marks a reception
// or notes who heard one of the others. So nothing here can change an outcome that isn't a loss.
part of combiner

// Gives their turns to the receptions from before this time.
inline fn Combiner.hold_votes(
  edit self,
  before: Int,
  edit outcomes: List<Outcome>,
  earlier: History,
) {
  proved require @reported == earlier + outcomes and @has_sorted_out(before + @window)
  claim @reported == earlier + outcomes and @has_voted_before(before)
  claim @differs_only_by_votes(old self)

  while @voters.entries.first < @voters.entries.end {
    // Each turn keeps the function's claims.
    invariant @reported == earlier + outcomes and @differs_only_by_votes(old self)
    decreases @voters.entries.end - @voters.entries.first

    place = @voters.entries.first
    head = @voters.entries.at(place)
    prove head == @voter(place)
    if head.time() >= before { break }
    if head.stage is not :vacant {
      @choose_panel()
      @hold_vote(edit outcomes, earlier)
    }

    @voters.remove_before(place + 1)
  }
}

// The first voter heads the group, which may turn out too small to vote.
simd fn Combiner.choose_panel(edit self) {
  proved require @voters.entries.first < @voters.entries.end
  claim @differs_only_by_votes(old self) and @reported == old @reported
  claim identical(@voters.entries, old @voters.entries) and @has_panel()

  place = @voters.entries.first
  prove @voters.entries.at(place) == @voter(place)
  (time, size) = (@voters.entries.at(place).time(), @voters.entries.at(place).bytes.size())

  // No voter is intact, and a panel may dispute every bit.
  _ = @voters.find_neighbors(place, time + @window, @vote_distance, edit @neighbors)
  @group.choose(@voters.entries, place, edit @neighbors, max_disputes: 8 * size)
}

simd fn Combiner.hold_vote(edit self, edit outcomes: List<Outcome>, earlier: History) {
  proved require @reported == earlier + outcomes and @is_ready_for_vote()
  claim @reported == earlier + outcomes and @differs_only_by_votes(old self)
  claim @voters.is_like(old @voters) and @voter(@voters.entries.first).stage is :vacant

  // Without a panel, only the head is lost, and the others keep their turns.
  if @group.members.size < min_voters {
    @lose_voter(@voters.entries.first, edit outcomes, earlier)
    return
  }

  copies = @group.members.map(member => (copy @voters.entries.at(member).bytes).into_bytes())
  found = vote(@checksum, copies.map(bytes => bytes[..]), @min_unspent_bits) catch _ {
    for at in 0..@group.members.size {
      invariant @reported == earlier + outcomes and @differs_only_by_votes(old self)
      invariant @voters.is_like(old @voters)
      invariant at == 0 or @voter(@voters.entries.first).stage is :vacant

      @lose_voter(@group.members[at], edit outcomes, earlier)
    }

    return
  }

  prove copies.map(bytes => bytes[..]) == copies_of(@group.members, @voters.entries)
  @deliver_voted(found, edit outcomes, earlier)
}

inline fn Combiner.lose_voter(
  edit self,
  place: Size,
  edit outcomes: List<Outcome>,
  earlier: History,
) {
  proved require @reported == earlier + outcomes
  proved require @voters.entries.first <= place < @voters.entries.end
  claim @reported == earlier + outcomes and @differs_only_by_votes(old self)
  claim @voters.is_like(old @voters) and differ_only_at(@voters.entries, old @voters.entries, place)
  claim @voter(place).stage is :vacant

  cause = @voters.entries.at(place).cause
  reception = @voters.take_out(place)
  @tallier.record_loss(edit @tallies, reception.gateway)
  outcome: Outcome = :lost(Loss { reception, cause })
  prove is_right(outcome, terms_of(old self), packets_in(@reported))

  prove packets_in(@reported + [outcome]) == packets_in(@reported)
  @reported = proof_only(@reported + [outcome])
  @reported_count += 1
  outcomes.push(outcome)
}

// Delivers the panel's packet, unless the same one was delivered within a window of its head.
inline fn Combiner.deliver_voted(
  edit self,
  take found: Repair,
  edit outcomes: List<Outcome>,
  earlier: History,
) {
  proved require @reported == earlier + outcomes and @is_ready_for_vote()
  proved require is_sound_vote(
    found,
    @checksum,
    copies_of(@group.members, @voters.entries),
    @min_unspent_bits,
  )
  claim @reported == earlier + outcomes and @differs_only_by_votes(old self)
  claim @voters.is_like(old @voters) and @voter(@voters.entries.first).stage is :vacant

  time = @voters.entries.at(@voters.entries.first).heard_at
  prove @voters.entries.at(@voters.entries.first) == @voter(@voters.entries.first)
  packet = Packed(found.packet)
  sources = take_sources(edit @voters, @group.members, packet, edit @tallier, edit @tallies)
  @reported_count += sources.size
  prove count_sources(sources, :all) == sources.size
  prove source_bytes(sources) == copies_of(@group.members, old @voters.entries)
  prove are_heard_together(sources, time, @window)
  spec sent = Sent { number: @delivered.count, time: time.micros(), bytes: found.packet }
  spec terms = terms_of(old self)
  prove every source in sources { not terms.checksum.is_intact(source.reception.bytes) }
  prove every source in sources { is_copy_of(source, sent, terms) }
  sketch = Sketch(packet)
  same = @delivered.match_same(:voted, time.micros(), packet, sketch, sources)
  if same is some(packet_number) {
    spec surplus = as_surplus(sources, packet_number)
    proof surplus_is_right(sources, packet_number, terms, packets_in(@reported))
    prove packets_in(@reported + surplus) == packets_in(@reported)
    report_surplus(packet_number, sources, edit outcomes)
    @reported = proof_only(@reported + surplus)
    return
  }

  _ = @delivered.add(:voted, time.micros(), packet, sketch, sources)
  outcome: Outcome = :delivered(Delivery {
    number: @delivered.count - 1,
    time,
    payload_size: found.packet.size - @checksum.size(),
    packet: found.packet,
    sources,
    disputed_bits: found.disputed_bits,
    voted_bits: found.voted_bits,
    unspent_bits: found.unspent_bits,
  })

  proof {
    vote_is_right(outcome, terms)
    delivery_is_right(@reported, outcome, terms)
  }

  @reported = proof_only(@reported + [outcome])
  outcomes.push(outcome)
}

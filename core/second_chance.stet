// The receptions that would have been lost take turns again, and vote in panels.
//
// One's turn comes after three windows, when it's known which of those up to a window later would
// have been lost too. Voted packets are kept apart from the others, and no vote marks a reception
// or notes who heard one of the others. So nothing here can change an outcome that isn't a loss.
part of combiner

// Gives their turns to the receptions from before this time.
inline fn Combiner.hold_votes(
  edit self,
  before: Int,
  edit outcomes: List<Outcome>,
  earlier: History,
) {
  proved require @reported == earlier + outcomes and @has_sorted_out(before + @window)
  claim @reported == earlier + outcomes and @has_voted_before(before)
  claim @differs_only_by_votes(old self)

  while @voters.entries.first < @voters.entries.end {
    // Each turn keeps the function's claims.
    invariant @reported == earlier + outcomes and @differs_only_by_votes(old self)
    decreases @voters.entries.end - @voters.entries.first

    place = @voters.entries.first
    head = @voters.entries.at(place)
    prove head == @voter(place)
    if head.time() >= before { break }
    if head.stage is not :vacant {
      @choose_panel()
      @hold_vote(edit outcomes, earlier)
    }

    @voters.remove_before(place + 1)
  }
}

// The first voter heads the group, which may turn out too small to vote.
simd fn Combiner.choose_panel(edit self) {
  proved require @voters.entries.first < @voters.entries.end
  claim @differs_only_by_votes(old self) and @reported == old @reported
  claim identical(@voters.entries, old @voters.entries) and @has_panel()

  place = @voters.entries.first
  prove @voters.entries.at(place) == @voter(place)
  (time, size) = (@voters.entries.at(place).time(), @voters.entries.at(place).bytes.size())

  // No voter is intact, and a panel may dispute every bit.
  _ = @voters.find_neighbors(place, time + @window, @vote_distance, edit @neighbors)
  @group.choose(@voters.entries, place, edit @neighbors, max_disputes: 8 * size)
}

simd fn Combiner.hold_vote(edit self, edit outcomes: List<Outcome>, earlier: History) {
  proved require @reported == earlier + outcomes and @is_ready_for_vote()
  claim @reported == earlier + outcomes and @differs_only_by_votes(old self)
  claim @voters.is_like(old @voters) and @voter(@voters.entries.first).stage is :vacant

  // Without a panel, only the head is lost, and the others keep their turns.
  if @group.members.size < min_voters {
    @lose(@voters.entries.first, is_voter: true, edit outcomes, earlier)
    return
  }

  copies = @group.members.map(member => (copy @voters.entries.at(member).bytes).into_bytes())
  found = vote(@checksum, copies.map(bytes => bytes[..]), @min_unspent_bits) catch _ {
    for at in 0..@group.members.size {
      invariant @reported == earlier + outcomes and @differs_only_by_votes(old self)
      invariant @voters.is_like(old @voters)
      invariant at == 0 or @voter(@voters.entries.first).stage is :vacant

      @lose(@group.members[at], is_voter: true, edit outcomes, earlier)
    }

    return
  }

  prove copies.map(bytes => bytes[..]) == copies_of(@group.members, @voters.entries)
  Repair { packet, disputed_bits, voted_bits, .. } = take found
  solution = Solution { packet: Packed(packet), disputed_bits, voted_bits }
  @deliver(:voted, solution, edit outcomes, earlier)
}

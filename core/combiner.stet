// Turns a stream of receptions into packets.
//
// Receptions take turns in order of time. One's turn comes when everything that was heard up to a
// window after it has arrived. An intact reception is delivered, and a damaged one is repaired with
// the later ones that are most like it. What's left over waits for one more window, and is then
// matched with the closest packet that was delivered, or else is lost. With voting, it gets a
// second chance first.
//
// A muted gateway's receptions get no turn and no second chance. An intact one is held in reserve,
// while the others recover what they can. If they don't deliver its packet, it's rescued: delivered
// by itself, so that the packet isn't lost.
//
// Each delivery marks the receptions that are close to it, so few of them have to search for their
// packets.
import ./checksum { Checksum }
import ./delivered { Delivered, Match, Origin }
import ./disputes { Solution }
import ./entry { Entry, Time, Window, end_of_time, is_reception_of, start_of_time, unmarked }
import ./grouping { Group, copies_of, has_each_gateway_once }
import ./likeness { Sketch, distance }
import ./marks { is_marked, mark_is_closest }
import ./outcome {
  Cause, Delivery, Filter, Gateway, Identity, Loss, Matched, Outcome, Reception, Sent, Surplus,
  Terms, are_heard_together, count_receptions, count_sources, has_no_duplicates, is_copy_of,
  is_right, is_sound_delivery, mentions, packet_in, packets_in, repair_in, respects_muting, sent_as,
  source_bytes, stands_for,
}
import ./packed { Packed }
import ./puzzle { Candidate }
import ./queue { Queue }
import ./repair { Repair, are_comparable, disputes_of, is_only_solution, puzzle_of }
import ./tally { Cell, Tallier, Tally, score, score_sources, tallied }
import ./timeline { Neighbor, Reach, Timeline, differ_only_at, is_offered }
import ./voting { is_sound_vote, min_voters, vote }
import ./words { count_ones, differing_bits }

part reporting, second_chance, proofs/combiner, proofs/reporting, proofs/second_chance

pub data Settings {
  // A repair has to leave this many check bits unspent. Each one about halves the chance that a
  // wrong packet is accepted, and leaves room for one fewer disputed bit. That chance is far higher
  // if a burst damages the same few bytes of every copy.
  min_unspent_bits: Size,

  // The most by which two gateways' timestamps for one transmission can differ. Keep it under half
  // of the time between a sensor's transmissions.
  window: Duration,

  // A reception isn't taken for a copy of another, or of a packet, that differs from it in more
  // bits than this. Keep it below the distance between the closest two sensors' packets in a
  // window, less a copy's wrong bits. The default can be too wide for plain payloads, and then
  // loses packets with no report, but a lower one repairs fewer. If they're encrypted, raising it
  // lets a wide checksum repair heavier damage.
  max_distance: Size = 8,

  // Above 0, the receptions that would have been lost vote among themselves, a window later. One
  // votes with others that differ from it in at most this many bits. About four times a damaged
  // copy's wrong bits is enough. Keep it below the distance between sensors' packets, too.
  vote_distance: Size = 0,

  // These gateways' receptions are tallied, but take no part in a repair or a vote. A packet that
  // only they heard intact is still delivered.
  muted_gateways: List<Gateway> = [],
}

pub spec fn terms_for(checksum: Checksum, settings: Settings) -> Terms {
  Terms {
    checksum,
    min_unspent_bits: settings.min_unspent_bits,
    window: settings.window.micros(),
    may_vote: settings.vote_distance > 0,
    muted: Set.of(settings.muted_gateways),
  }
}

pub type InvalidSettings = more_unspent_bits_than_width | negative_window

InvalidSettings is Shown {
  fn text(self) -> Text {
    match self {
      :more_unspent_bits_than_width => "min_unspent_bits is more than the checksum's width"
      :negative_window => "the window is negative"
    }
  }
}

pub type Rejected = too_short | late | repeated

Rejected is Shown {
  fn text(self) -> Text {
    match self {
      :too_short => "the reception is shorter than the checksum"
      :late => "the reception is from before a time that the combiner has advanced to"
      :repeated => "a reception with the same gateway, time and bytes has already been accepted"
    }
  }
}

pub type Combiner {
  pub readonly checksum: Checksum,
  pub readonly min_unspent_bits: Size,

  // Each gateway's errors so far, for the receptions that have an outcome.
  pub readonly tallies: Map<Gateway, Tally>,

  // The id that the next reception will get.
  pub readonly next_id: Size,

  window: Window,
  max_distance: Size,
  vote_distance: Size,
  muted: Set<Gateway>,

  // The most bits by which a partner can differ from its seed, and a packet from what it marks.
  partner_distance: Size,
  mark_radius: u8,
  queue: Queue,
  timeline: Timeline,

  // The timeline's entry whose turn it is, or is next.
  turn_place: Size,
  reported_count: Size,
  delivered: Delivered,
  tallier: Tallier,

  // The receptions that are waiting for a second chance.
  voters: Timeline,

  // Scratch space for one turn.
  neighbors: List<Neighbor>,
  group: Group,

  // Claims can see every reception that it has accepted, and every outcome that it has returned.
  pub readonly accepted: ProofOnly<List<Reception>> = proof_only([]),
  pub readonly reported: History = proof_only([]),
} where min_unspent_bits <= checksum.width
  claim @accepted.size == @next_id and every id, heard in @accepted { heard.id == id }
  // Each reception is either held or in one outcome, just as it was added.
  claim every filter: Filter {
    holds(self, filter) + mentions(@reported, filter) == count_receptions(@accepted, filter)
  }
  // None was accepted twice, and those whose repeats wouldn't be late are all in the queue.
  claim every identity: Identity {
    count = count_receptions(@accepted, :with_identity(identity))
    count <= 1
      and (identity.time.micros() < @queue.horizon
        or @queue.holds(:with_identity(identity)) == count)
  }
  // The counters and the tallies agree with the outcomes.
  claim @reported_count == mentions(@reported, :all)
  claim every cell: Cell { tallied(@tallies, cell) == score(@reported, cell) }
  // Each outcome is true of its receptions, and no packet is delivered twice.
  claim are_right(@reported, terms_of(self), packets_in(@reported))
  claim @delivered.history == packets_in(@reported)
  claim has_no_duplicates(packets_in(@reported), @window)
  claim @delivered.window == @window and @delivered.may_vote == (@vote_distance > 0)
  claim @is_in_step()
  claim @has_voters_in_step()
  claim @has_rescues_in_step()

// The methods that add to a call's outcomes are told which ones were returned before that call.
type History = ProofOnly<List<Outcome>>

pub fn Combiner.new(take checksum: Checksum, settings: Settings) -> Combiner fails InvalidSettings {
  claim fails == (settings.min_unspent_bits > checksum.width or settings.window < 0s)
  claim if succeeds { result.accepted.size == 0 and result.reported.size == 0 }
  claim if succeeds { identical(terms_of(result), terms_for(checksum, settings)) }
  claim if succeeds { result.horizon() == start_of_time }

  if settings.min_unspent_bits > checksum.width { fail :more_unspent_bits_than_width }
  if settings.window < 0s { fail :negative_window }

  partner_distance = min(settings.max_distance, checksum.width - settings.min_unspent_bits)

  // Most copies are within half of max_distance, and a wider mark would turn up many strangers.
  mark_radius = u8(max(partner_distance, min(settings.max_distance, 32) / 2))
  Combiner {
    checksum,
    min_unspent_bits: settings.min_unspent_bits,
    window: settings.window.micros(),
    max_distance: settings.max_distance,
    vote_distance: settings.vote_distance,
    muted: Set.of(settings.muted_gateways),
    partner_distance,
    mark_radius,
    tallies: Map(),
    next_id: 0,
    queue: Queue(),
    timeline: Timeline(),
    turn_place: 0,
    reported_count: 0,
    delivered: Delivered(settings.window.micros(), may_vote: settings.vote_distance > 0),
    tallier: Tallier(),
    voters: Timeline(),
    neighbors: [],
    group: Group(),
  }
}

// Takes what a gateway heard, with the checksum at its end, and returns the reception's id.
// Receptions may come in any order. One that's forwarded again is refused, as late or as repeated.
pub fn Combiner.add(edit self, gateway: Gateway, time: Moment, take bytes: List<u8>) -> Size
    fails Rejected {
  spec is_short = (old bytes).size < old @checksum.width / 8
  spec is_late = time.micros() < (old self).horizon()
  spec is_repeat = any earlier in old @accepted {
    earlier.gateway == gateway and earlier.time == time and earlier.bytes == old bytes
  }

  claim if succeeds {
    result == old @next_id and @next_id == result + 1
  } else {
    identical(self, old self)
  }

  claim if succeeds {
    @accepted == old @accepted + [Reception { id: result, gateway, time, bytes }]
  }

  claim @reported == old @reported and @horizon() == (old self).horizon()
  claim fails == (is_short or is_late or is_repeat)
  claim (fails :too_short) == is_short and (fails :late) == (is_late and not is_short)

  if bytes.size < @checksum.size() { fail :too_short }

  // Its packet may have been forgotten, and would then be delivered a second time.
  if time.micros() < @queue.horizon { fail :late }

  // It isn't late, so if it was accepted before, it's still in the queue.
  id = @next_id
  heard = Reception { id, gateway, time, bytes }
  spec accepted = @accepted + [heard]
  if not @queue.add(heard) { fail :repeated }
  @next_id += 1
  @accepted = proof_only(accepted)
  id
}

// Says that every reception from before `time` has been added, and returns the outcomes that this
// settles. A packet comes out once `time` is more than a window after it, or two if its source is
// muted. Every reception has its outcome after two, or three if it gets a second chance. A time
// earlier than one already given does nothing.
pub fn Combiner.advance(edit self, time: Moment) -> List<Outcome> {
  claim terminates
  claim @reported == old @reported + result and @accepted == old @accepted
  claim @horizon() == max(time.micros(), (old self).horizon()) and @is_settled()

  @settle(time.micros())
}

// Ends the stream, and returns all of the remaining outcomes. Any reception after this is late.
pub fn Combiner.finish(edit self) -> List<Outcome> {
  claim terminates
  claim @reported == old @reported + result and @accepted == old @accepted
  claim @horizon() == end_of_time and @is_settled()
  claim every filter: Filter { holds(self, filter) == 0 }

  @settle(end_of_time)
}

// Returns the number of receptions that have no outcome yet.
pub fn Combiner.pending(self) -> Int {
  claim result == holds(self, :all)

  prove count_receptions(@accepted, :all) == @accepted.size
  @next_id - @reported_count
}

// An entry is fetched this many places ahead, since the branches on it are hard to predict.
const prefetch_distance = 12

simd fn Combiner.settle(edit self, horizon: Time) -> List<Outcome> {
  spec earlier = old @reported
  claim terminates
  claim @reported == earlier + result and @horizon() == max(horizon, (old self).horizon())
  claim @is_settled()

  end = @timeline.entries.end
  @receive(horizon)

  // In a steady stream, about as many receptions leave the timeline as join it.
  var outcomes = List<Outcome>()
  if @timeline.entries.end - end > 8 { outcomes.reserve(min(@timeline.entries.end - end, 4096)) }

  // A turn before these times has nothing to expire, and nothing to index.
  var next_expiry: Int = start_of_time, next_indexing: Int = start_of_time
  due_before = @queue.horizon - @window
  while @turn_place < @timeline.entries.end {
    // All that's been reported in this call will be returned.
    invariant @reported == earlier + outcomes
    invariant @has_nothing_before(next_expiry - @window)
      and @is_indexed_before(next_indexing + @window)
    decreases @timeline.entries.end - @turn_place

    @timeline.entries.prefetch(@turn_place + prefetch_distance)
    seed = @timeline.entries.at(@turn_place)
    prove seed == @entry(@turn_place)
    time = seed.time()
    if time >= due_before { break }
    if seed.stage is :waiting | :intact {
      if time > next_expiry {
        next_expiry = @expire(time, edit outcomes, proof_only(earlier))
      }

      @hold_votes(time - 2 * @window, edit outcomes, proof_only(earlier))
      if time >= next_indexing { next_indexing = @index_until(time + @window) - @window }
      @take_turn(edit outcomes, proof_only(earlier))
    }

    @end_turn()
  }

  _ = @expire(due_before, edit outcomes, proof_only(earlier))
  @hold_votes(due_before - 2 * @window, edit outcomes, proof_only(earlier))
  outcomes
}

inline fn Combiner.receive(edit self, horizon: Time) {
  claim @horizon() == max(horizon, (old self).horizon())

  @timeline.receive(edit @queue, horizon)
}

inline fn Combiner.index_until(edit self, until: Time) -> Time {
  claim @timeline.has_tested_more(old @timeline, @checksum, @muted)
  claim @is_indexed_before(result) and @is_indexed_before(until + 1)

  @timeline.index_until(until, @checksum, @muted)
}

inline fn Combiner.end_turn(edit self) {
  proved require @turn_place < @timeline.entries.end
    and @entry(@turn_place).stage is not :waiting | :intact

  @turn_place += 1
}

// Reports the leftovers that no packet from `turn_time` on can be matched with. Returns a time up
// to which no more will expire.
inline fn Combiner.expire(
  edit self,
  turn_time: Int,
  edit outcomes: List<Outcome>,
  earlier: History,
) -> Int {
  proved require @reported == earlier + outcomes and turn_time <= @queue.horizon
  proved require @turn_place == @timeline.entries.end or @entry(@turn_place).time() >= turn_time
  claim @reported == earlier + outcomes
  claim result >= turn_time and @has_nothing_before(result - @window)
  claim @timeline.entries.end == old @timeline.entries.end
    and @timeline.indexed == old @timeline.indexed
  claim every place in @turn_place..@timeline.entries.end {
    @entry(place) == (old self).entry(place)
  }

  for place in @timeline.entries.first..@timeline.entries.end {
    invariant @reported == earlier + outcomes
      and @timeline.is_like(old @timeline)
      and place <= @turn_place

    // The entries that it has passed are vacant, and so can be dropped.
    invariant every other in @timeline.entries.first..place { @entry(other).stage is :vacant }

    @timeline.entries.prefetch(place + prefetch_distance)
    oldest = @timeline.entries.at(place)
    prove oldest == @entry(place)
    expiry = oldest.time() + @window
    if expiry >= turn_time {
      @timeline.remove_before(place)
      return expiry
    }

    if oldest.stage is not :vacant {
      // Outcomes keep the order that they fall due in, however seldom the caller advances.
      @hold_votes(oldest.time() - @window, edit outcomes, earlier)
      @report_leftover(place, edit outcomes, earlier)
    }
  }

  @timeline.remove_before(@timeline.entries.end)
  turn_time
}

// Settles an entry that has given no packet, once every turn up to a window after it is over.
inline fn Combiner.report_leftover(
  edit self,
  place: Size,
  edit outcomes: List<Outcome>,
  earlier: History,
) {
  proved require @reported == earlier + outcomes and @is_ready_to_expire(place)
  claim @reported == earlier + outcomes and has_vacated(@timeline, old @timeline, place)

  leftover = @timeline.entries.at(place)
  prove leftover == @entry(place)
  (cause, is_intact) = (leftover.cause, leftover.stage is :in_reserve)

  // An intact reception is only a copy of the same bytes.
  limit = if is_intact { 0 } else { @max_distance }
  if @delivered.match_copy(leftover, limit, @mark_radius) is some(found) {
    @report_copy(place, found, edit outcomes, earlier)
  } else if is_intact {
    @deliver_intact(:rescued, place, edit outcomes, earlier)
  } else if @vote_distance > 0 and cause is not :muted {
    @voters.add_damaged(@timeline.take_out(place), cause)
  } else {
    @lose(place, is_voter: false, edit outcomes, earlier)
  }
}

// A seed that has only just been indexed may have turned out to be muted, and then has no turn.
inline fn Combiner.take_turn(edit self, edit outcomes: List<Outcome>, earlier: History) {
  proved require @reported == earlier + outcomes
  proved require @is_ready_for_turn()
  claim @reported == earlier + outcomes and @timeline.is_like(old @timeline)
  claim @entry(@turn_place).stage is not :waiting | :intact

  place = @turn_place
  prove @timeline.entries.at(place) == @entry(place)
  stage = @timeline.entries.at(place).stage
  if stage is :intact {
    @deliver_intact(:direct, place, edit outcomes, earlier)
  } else if stage is :waiting {
    @find_partners() catch cause {
      @timeline.leave_over(place, cause)
      return
    }

    @repair(edit outcomes, earlier)
  }
}

// Lists the `neighbors` that a damaged seed should be repaired with, or says why it shouldn't be.
inline fn Combiner.find_partners(edit self) fails Cause {
  proved require @is_ready_for_turn() and @entry(@turn_place).stage is :waiting
  claim @timeline.is_like(old @timeline) and @delivered.is_like(old @delivered)
  claim @entry(@turn_place).stage is :waiting and not @is_muted(@turn_place)
  claim if succeeds { @has_damaged_neighbors() } else { never (fails :muted) }

  seed = @timeline.entries.at(@turn_place)
  prove seed == @timeline.entries.item(@turn_place)

  // A delivered packet that's as close as a partner has to be is already a solution. Solving
  // without it could only give it again, or give a second one.
  if @delivered.has_match_for(seed, @partner_distance, @mark_radius) { fail :like_heard_packet }

  // So is an intact neighbor, which will be delivered in its own turn.
  until = seed.time() + @window
  if @timeline.find_neighbors(@turn_place, until, @partner_distance, edit @neighbors) {
    fail :like_heard_packet
  }

  if @neighbors.is_empty() { fail :no_close_copy }
}

simd fn Combiner.repair(edit self, edit outcomes: List<Outcome>, earlier: History) {
  proved require @reported == earlier + outcomes
  proved require @is_ready_for_turn()
    and @entry(@turn_place).stage is :waiting
    and not @is_muted(@turn_place)
    and @has_damaged_neighbors()
  claim @reported == earlier + outcomes and @timeline.is_like(old @timeline)
  claim @entry(@turn_place).stage is :left_over | :vacant

  // The group's packet is found whenever just one choice of its disputed bits passes.
  claim every only: Candidate {
    posed = puzzle_of(@checksum, copies_of(@group.members, old @timeline.entries))
    if @checksum.is_proved_for(posed.first.size) and posed.is_solved_only_by(only.bytes) {
      @delivered.direct.has_since(only.bytes, @entry(@turn_place).time() - @window)
    }
  }

  @group.choose(
    @timeline.entries,
    @turn_place,
    edit @neighbors,
    @checksum.width - @min_unspent_bits,
  )
  prove @timeline.entries.at(@turn_place) == @entry(@turn_place)
  found = @group.disputes.solve(@checksum, @timeline.entries.at(@turn_place).bytes) catch refusal {
    leave_all_over(edit @timeline, @group.members, :refused(refusal))
    return
  }

  prove are_comparable(copies_of(@group.members, @timeline.entries), @checksum)
  @deliver(:direct, found, edit outcomes, earlier)
}

inline fn leave_all_over(edit timeline: Timeline, members: [Size], cause: Cause) {
  proved require every member in members {
    timeline.entries.first <= member < timeline.indexed
      and timeline.entries.item(member).stage is :waiting | :left_over
  }

  claim timeline.is_like(old timeline) and are_left_over(timeline, old timeline, members, cause)
  claim every member in members { timeline.entries.item(member).stage is :left_over }

  for member in members { timeline.leave_over(member, cause) }
}

// How many of the receptions that it has, which have no outcome yet, the filter admits.
pub spec fn holds(combiner: Combiner, filter: Filter) -> Int {
  combiner.queue.holds(filter) + combiner.timeline.holds(filter) + combiner.voters.holds(filter)
}

// Each reception from more than two windows before the horizon has its outcome, or with voting
// three.
pub spec fn Combiner.is_settled(self) -> Bool {
  @has_nothing_before(@queue.horizon - 2 * @window)
    and @has_voted_before(@queue.horizon - 3 * @window)
}

pub spec fn terms_of(combiner: Combiner) -> Terms {
  Terms {
    checksum: combiner.checksum,
    min_unspent_bits: combiner.min_unspent_bits,
    window: combiner.window,
    may_vote: combiner.vote_distance > 0,
    muted: combiner.muted,
  }
}

// The latest time that it has advanced to, in microseconds.
pub spec fn Combiner.horizon(self) -> Int { @queue.horizon }

// Turns a stream of receptions into packets.
//
// Receptions take turns in order of time. One's turn comes when everything that was heard up to a
// window after it has arrived. An intact reception is delivered, and a damaged one is repaired with
// the later ones that are most like it. What's left over waits for one more window, and is then
// matched with the closest packet that was delivered, or else is lost.
//
// Each delivery marks the receptions that are close to it, so few of them have to search for their
// packets.
import ./checksum { Checksum }
import ./disputes { Solution }
import ./entry { Time, end_of_time, start_of_time }
import ./grouping { Group }
import ./likeness { Sketch, distance }
import ./outcome {
  Delivery, Gateway, Loss, Matched, Outcome, Reception, Surplus, are_sound, mentions,
}
import ./queue { Queue }
import ./recent { Recent }
import ./tally { Tallier, Tally }
import ./timeline { Neighbor, Reach, Timeline }

pub data Settings {
  // A repair has to leave this many check bits unspent. Each one halves the chance that a wrong
  // packet is accepted, and leaves room for one fewer disputed bit.
  min_unspent_bits: Size,

  // The most by which two gateways' timestamps for one transmission can differ.
  window: Duration,

  // A reception isn't taken for a copy of another, or of a packet, that differs from it in more
  // bits than this. Keep it below the usual distance between two different sensors' packets. If
  // those look nothing alike, raising it lets a wide checksum repair heavier damage.
  max_distance: Size = 16,
}

pub type InvalidSettings = more_unspent_bits_than_width | negative_window

InvalidSettings is Shown {
  fn text(self) -> Text {
    match self {
      :more_unspent_bits_than_width => "min_unspent_bits is more than the checksum's width"
      :negative_window => "the window is negative"
    }
  }
}

pub type Rejected = too_short | late

Rejected is Shown {
  fn text(self) -> Text {
    match self {
      :too_short => "the reception is shorter than the checksum"
      :late => "the reception is from before a time that the combiner has advanced to"
    }
  }
}

// In microseconds.
type Window = Int where 0 <= it <= 1 << 60

pub type Combiner {
  pub readonly checksum: Checksum,
  pub readonly min_unspent_bits: Size,

  // Each gateway's errors so far, for the receptions that have an outcome.
  pub readonly tallies: Map<Gateway, Tally>,

  // The id that the next reception will get.
  pub readonly next_id: Size,

  window: Window,
  max_distance: Size,

  // The most bits by which a partner can differ from its seed, and a packet from what it marks.
  partner_distance: Size,
  mark_radius: u8,
  queue: Queue,
  timeline: Timeline,
  next_turn: Size,
  reported_count: Size,
  recent: Recent,
  tallier: Tallier,

  // Scratch space for one turn.
  neighbors: List<Neighbor>,
  group: Group,
} where min_unspent_bits <= checksum.width

pub fn Combiner.new(take checksum: Checksum, settings: Settings) -> Combiner fails InvalidSettings {
  claim if succeeds {
    result.next_id == 0 and every id: Int { result.holds(id) == 0 }
  }

  if settings.min_unspent_bits > checksum.width { fail :more_unspent_bits_than_width }
  if settings.window < 0s { fail :negative_window }

  partner_distance = min(settings.max_distance, checksum.width - settings.min_unspent_bits)

  // Most copies are within half of max_distance, and a wider mark would turn up many strangers.
  mark_radius = u8(max(partner_distance, min(settings.max_distance, 32) / 2))
  Combiner {
    checksum,
    min_unspent_bits: settings.min_unspent_bits,
    window: settings.window.micros(),
    max_distance: settings.max_distance,
    partner_distance,
    mark_radius,
    tallies: Map(),
    next_id: 0,
    queue: Queue(),
    timeline: Timeline(),
    next_turn: 0,
    reported_count: 0,
    recent: Recent(),
    tallier: Tallier(),
    neighbors: [],
    group: Group(),
  }
}

// Takes what a gateway heard, with the checksum at its end, and returns the reception's id.
// Receptions may come in any order.
pub fn Combiner.add(edit self, gateway: Gateway, time: Moment, take bytes: List<u8>) -> Size
    fails Rejected {
  claim if succeeds {
    result == old @next_id and @next_id == result + 1
  } else {
    identical(self, old self)
  }

  claim if succeeds {
    every id: Int { @holds(id) == (old self).holds(id) + Int(id == result) }
  }

  if bytes.size < @checksum.size() { fail :too_short }

  // Its packet may have been forgotten, and would then be delivered a second time.
  if time.micros() < @queue.horizon { fail :late }

  id = @next_id
  @next_id += 1
  @queue.add(Reception { id, gateway, time, bytes })
  id
}

// Says that every reception from before `time` has been added, and returns the outcomes that this
// settles. A packet comes out once `time` is more than a window after it, and every reception has
// its outcome after two. A time earlier than one already given does nothing.
pub fn Combiner.advance(edit self, time: Moment) -> List<Outcome> { @settle(time.micros()) }

// Ends the stream, and returns all of the remaining outcomes. Any reception after this is late.
pub fn Combiner.finish(edit self) -> List<Outcome> { @settle(end_of_time) }

// Returns the number of receptions that have no outcome yet.
pub fn Combiner.pending(self) -> Int { @next_id - @reported_count }

// An entry is fetched this many places ahead, since the branches on it are hard to predict.
const prefetch_distance = 12

simd fn Combiner.settle(edit self, horizon: Time) -> List<Outcome> {
  tested claim are_sound(result, @checksum, @min_unspent_bits)
  tested claim every id: Int { @holds(id) + mentions(result, id) == (old self).holds(id) }

  end = @timeline.entries.end
  @timeline.receive(edit @queue, horizon)

  // In a steady stream, about as many receptions leave the timeline as join it.
  var outcomes = List<Outcome>()
  if @timeline.entries.end - end > 8 { outcomes.reserve(min(@timeline.entries.end - end, 4096)) }

  // A turn before these times has nothing to expire, and nothing to index.
  var next_expiry: Int = start_of_time, next_indexing: Int = start_of_time
  last_turn = @queue.horizon - @window
  while @next_turn < @timeline.entries.end {
    @timeline.entries.prefetch(@next_turn + prefetch_distance)
    seed = @timeline.entries.at(@next_turn)
    time = seed.time()
    if time >= last_turn { break }
    if seed.stage is :waiting | :intact {
      if time > next_expiry { next_expiry = @expire(time, edit outcomes) }
      if time >= next_indexing {
        next_indexing = @timeline.index_until(time + @window, @checksum) - @window
      }

      @take_turn(@next_turn, edit outcomes)
    }

    @next_turn += 1
  }

  _ = @expire(last_turn, edit outcomes)
  outcomes
}

// Reports the leftovers that no packet from `next_turn` on can be matched with. Returns a time up
// to which no more will expire.
inline fn Combiner.expire(edit self, next_turn: Int, edit outcomes: List<Outcome>) -> Int {
  for number in @timeline.entries.first..@timeline.entries.end {
    @timeline.entries.prefetch(number + prefetch_distance)
    oldest = @timeline.entries.at(number)
    expiry = oldest.time() + @window
    if expiry >= next_turn {
      @timeline.remove_before(number)
      return expiry
    }

    if oldest.stage is :reported { continue }

    // No packet from more than a window after it has been delivered yet.
    @reported_count += 1
    if @recent.nearest_to(oldest, @max_distance, @mark_radius, @window) is some(nearest) {
      @recent.add_copy(nearest.number, oldest.gateway)
      matched = Matched { reception: @timeline.report(number), bit_errors: nearest.distance }
      @tallier.record_match(edit @tallies, matched)
      outcomes.push(:surplus(Surplus { packet_number: nearest.number, matched }))
    } else {
      @tallier.record_loss(edit @tallies, oldest.gateway)
      cause = oldest.cause
      outcomes.push(:lost(Loss { reception: @timeline.report(number), cause }))
    }
  }

  @timeline.remove_before(@timeline.entries.end)
  next_turn
}

inline fn Combiner.take_turn(edit self, number: Size, edit outcomes: List<Outcome>) {
  if @timeline.entries.at(number).stage is :intact {
    @group.start(number)
    @deliver(
      Solution { packet: @timeline.entries.at(number).bytes, disputed_bits: 0 },
      edit outcomes,
    )
    return
  }

  // A delivered packet that's as close as a partner has to be is already a solution. Solving
  // without it could only give it again, or give a second one.
  @timeline.leave_over(number, :no_close_copy)
  seed = @timeline.entries.at(number)
  if @recent.nearest_to(seed, @partner_distance, @mark_radius, @window) is not none { return }

  // So is an intact neighbor, which will be delivered in its own turn.
  until = seed.time() + @window
  has_intact = @timeline.find_neighbors(number, until, @partner_distance, edit @neighbors)
  if not has_intact and not @neighbors.is_empty() { @repair(number, edit outcomes) }
}

simd fn Combiner.repair(edit self, seed: Size, edit outcomes: List<Outcome>) {
  @group.choose(@timeline.entries, seed, edit @neighbors, @checksum.width - @min_unspent_bits)
  found = @group.disputes.solve(@checksum, @timeline.entries.at(seed).bytes) catch refusal {
    for member in @group.members { @timeline.leave_over(member, :refused(refusal)) }

    return
  }

  @deliver(found, edit outcomes)
}

// Delivers the group's packet, unless the same one was delivered within a window of its seed.
simd fn Combiner.deliver(edit self, take found: Solution, edit outcomes: List<Outcome>) {
  seed = @timeline.entries.at(@group.members[0])
  (time, marked_distance) = (seed.heard_at, seed.distance)
  var sources = List<Matched>()
  sources.reserve_exact(@group.members.size)
  for member in @group.members {
    entry = @timeline.entries.at(member)
    bit_errors = distance(entry.bytes, found.packet) else panic("a group's sizes differ")
    matched = Matched { reception: @timeline.report(member), bit_errors }
    @tallier.record_match(edit @tallies, matched)
    sources.push(matched)
  }

  @reported_count += sources.size
  sketch = Sketch(found.packet)
  (since, until) = (time.micros() - @window, time.micros() + @window)

  // If this packet had been delivered, the seed would have a mark at least as close as it.
  is_new = sources[0].bit_errors <= @mark_radius and sources[0].bit_errors < marked_distance
  if not is_new and @recent.find(found.packet, sketch, since) is some(packet_number) {
    for matched in take sources {
      gateway = matched.reception.gateway
      if not @recent.was_heard_by(packet_number, gateway) {
        @recent.add_copy(packet_number, gateway)
      }

      outcomes.push(:surplus(Surplus { packet_number, matched }))
    }

    return
  }

  @recent.forget_before(since - @window)
  number = @recent.add(time.micros(), found.packet, sketch)
  for source in sources { @recent.add_copy(number, source.reception.gateway) }
  @timeline.mark_copies(number, found.packet, sketch, Reach { since, until, radius: @mark_radius })
  packet = found.packet.into_bytes()
  outcomes.push(:delivered(Delivery {
    number,
    time,
    payload_size: packet.size - @checksum.size(),
    packet,
    sources,
    disputed_bits: found.disputed_bits,
    unspent_bits: @checksum.width - found.disputed_bits,
  }))
}

// How many of the receptions without an outcome have this id.
pub spec fn Combiner.holds(self, id: Int) -> Int {
  @queue.holds(:with_id(id)) + @timeline.holds(:with_id(id))
}

// Turns a stream of receptions into packets.
//
// Receptions take turns in order of time. One's turn comes when everything that was heard up to a
// window after it has arrived. An intact reception is delivered, and a damaged one is repaired with
// the later ones that are most like it. What's left over waits for one more window, and is then
// matched with the closest packet that was delivered, or else is lost.
import ./checksum { Checksum }
import ./entry { Entry, Nearest, Time, count_id, end_of_time }
import ./grouping { Grouper, Limits }
import ./likeness { Sketch, distance }
import ./outcome {
  Cause, Delivery, Gateway, Loss, Matched, Outcome, Reception, Surplus, are_sound, mentions,
}
import ./queue { Queue }
import ./recent { Recent }
import ./repair { Repair, as_repair, repair }
import ./ring { Ring }
import ./tally { Tally, record }

pub data Settings {
  // A repair has to leave this many check bits unspent. Each one halves the chance that a wrong
  // packet is accepted, and leaves room for one fewer disputed bit.
  min_unspent_bits: Size,

  // The most by which two gateways' timestamps for one transmission can differ.
  window: Duration,

  // A reception isn't taken for a copy of another, or of a packet, that differs from it in more
  // bits than this. Keep it below the usual distance between two different sensors' packets. If
  // those look nothing alike, raising it lets a wide checksum repair heavier damage.
  max_distance: Size = 16,
}

pub type InvalidSettings = more_unspent_bits_than_width | negative_window

InvalidSettings is Shown {
  fn text(self) -> Text {
    match self {
      :more_unspent_bits_than_width => "min_unspent_bits is more than the checksum's width"
      :negative_window => "the window is negative"
    }
  }
}

pub type Rejected = too_short | late

Rejected is Shown {
  fn text(self) -> Text {
    match self {
      :too_short => "the reception is shorter than the checksum"
      :late => "the reception is from before a time that the combiner has advanced to"
    }
  }
}

// In microseconds.
type Window = Int where 0 <= it <= 1 << 60

pub type Combiner {
  pub readonly checksum: Checksum,
  pub readonly min_unspent_bits: Size,

  // Each gateway's errors so far, for the receptions that have an outcome.
  pub readonly tallies: Map<Gateway, Tally>,

  // The id that the next reception will get.
  pub readonly next_id: Size,

  window: Window,
  max_distance: Size,
  queue: Queue,

  // The receptions from before the queue's horizon, in order of time, and whose turn is next.
  entries: Ring<Entry>,
  next_turn: Size,
  reported_count: Size,
  grouper: Grouper,
  recent: Recent,
} where min_unspent_bits <= checksum.width

pub fn Combiner.new(take checksum: Checksum, settings: Settings) -> Combiner fails InvalidSettings {
  claim if succeeds {
    result.next_id == 0 and every id: Int { result.holds(id) == 0 }
  }

  if settings.min_unspent_bits > checksum.width { fail :more_unspent_bits_than_width }
  if settings.window < 0s { fail :negative_window }

  Combiner {
    checksum,
    min_unspent_bits: settings.min_unspent_bits,
    window: settings.window.micros(),
    max_distance: settings.max_distance,
    tallies: Map(),
    next_id: 0,
    queue: Queue(),
    entries: Ring.new(Entry.blank()),
    next_turn: 0,
    reported_count: 0,
    grouper: Grouper(),
    recent: Recent(),
  }
}

// Takes what a gateway heard, with the checksum at its end, and returns the reception's id.
// Receptions may come in any order.
pub fn Combiner.add(edit self, gateway: Gateway, time: Moment, take bytes: List<u8>) -> Size
    fails Rejected {
  tested claim if succeeds {
    result == old @next_id
      and @next_id == result + 1
      and every id: Int { @holds(id) == (old self).holds(id) + Int(id == result) }
  } else {
    identical(self, old self)
  }

  if bytes.size < @checksum.size() { fail :too_short }

  // Its packet may have been forgotten, and would then be delivered a second time.
  if time.micros() < @queue.horizon { fail :late }

  id = @next_id
  @next_id += 1
  sketch = Sketch(bytes)
  is_intact = @checksum.passes(bytes)
  @queue.add(Entry { reception: Reception { id, gateway, time, bytes }, sketch, is_intact })
  id
}

// Says that every reception from before `time` has been added, and returns the outcomes that this
// settles. A packet comes out once `time` is more than a window after it, and every reception has
// its outcome after two. A time earlier than one already given does nothing.
pub fn Combiner.advance(edit self, time: Moment) -> List<Outcome> { @settle(time.micros()) }

// Ends the stream, and returns all of the remaining outcomes. Any reception after this is late.
pub fn Combiner.finish(edit self) -> List<Outcome> { @settle(end_of_time) }

// Returns the number of receptions that have no outcome yet.
pub fn Combiner.pending(self) -> Int { @next_id - @reported_count }

simd fn Combiner.settle(edit self, horizon: Time) -> List<Outcome> {
  tested claim are_sound(result, @checksum, @min_unspent_bits)
  tested claim every id: Int { @holds(id) + mentions(result, id) == (old self).holds(id) }

  @queue.advance(horizon, edit @entries)
  var outcomes = List<Outcome>()
  while @next_turn < @entries.end {
    time = @entries.at(@next_turn).time()
    if time + @window >= @queue.horizon { break }
    @prefetch(@next_turn + prefetch_distance)
    if @entries.at(@next_turn).stage is :waiting {
      @expire(time, edit outcomes)
      @take_turn(@next_turn, edit outcomes)
    }

    @next_turn += 1
  }

  @expire(@queue.horizon - @window, edit outcomes)
  for settled in outcomes { record(edit @tallies, settled) }
  outcomes
}

// A reception's bytes have usually left the cache by the time that they're needed again.
const prefetch_distance = 8

inline fn Combiner.prefetch(self, number: Size) {
  if number < @entries.end { @entries.at(number).reception.bytes.prefetch(0) }
}

// Reports the leftovers that no packet from `next_turn` on can be matched with.
inline fn Combiner.expire(edit self, next_turn: Int, edit outcomes: List<Outcome>) {
  while @entries.first < @next_turn and @entries.at(@entries.first).time() + @window < next_turn {
    @prefetch(@entries.first + prefetch_distance)
    if @entries.at(@entries.first).stage is not :reported {
      outcomes.push(@match_leftover(@entries.first))
    }

    @entries.remove_before(@entries.first + 1)
  }
}

// Leftovers expire before any packet from more than a window after them is delivered.
inline fn Combiner.match_leftover(edit self, number: Size) -> Outcome {
  edit entry = @entries.at(number)
  @reported_count += 1

  var found: Nearest? = none
  if entry.stage is :close_to(earlier) { found = @recent.nearest_after(entry, earlier) }

  // Most copies are close to their packets, and a narrow search turns up far fewer strangers.
  since = entry.time() - @window
  if found is none { found = @recent.nearest(entry, since, @max_distance / 2) }
  if found is none { found = @recent.nearest(entry, since, @max_distance) }
  nearest = found else {
    cause: Cause = if entry.stage is :left_over(why) { why } else { :no_close_copy }
    return :lost(Loss { reception: entry.report(), cause })
  }

  @recent.add_copy(nearest.number, entry.reception.gateway)
  matched = Matched { reception: entry.report(), bit_errors: nearest.distance }
  :surplus(Surplus { packet_number: nearest.number, matched })
}

inline fn Combiner.take_turn(edit self, number: Size, edit outcomes: List<Outcome>) {
  edit seed = @entries.at(number)
  if seed.is_intact {
    whole = as_repair(@checksum, seed.reception.bytes)
    @grouper.start(number)
    @deliver(whole, edit outcomes)
    return
  }

  max_disputes = @checksum.width - @min_unspent_bits
  max_distance = min(@max_distance, max_disputes)

  // A delivered packet that's as close as a partner has to be is already a solution. Solving
  // without it could only give it again, or give a second one.
  if @recent.nearest(seed, seed.time() - @window, max_distance) is some(nearest) {
    seed.stage = :close_to(nearest)
    return
  }

  seed.stage = :left_over(:no_close_copy)
  limits = Limits { until: seed.time() + @window, max_distance, max_disputes }
  @grouper.choose(@entries, number, limits)
  if @grouper.members.size == 1 { return }

  copies = @grouper.members.map(member => @entries.at(member).reception.bytes[..])
  found = repair(@checksum, copies, @min_unspent_bits) catch refusal {
    for member in @grouper.members { @entries.at(member).stage = :left_over(:refused(refusal)) }
    return
  }

  @deliver(found, edit outcomes)
}

// Delivers the group's packet, unless the same one was delivered within a window of its seed.
inline fn Combiner.deliver(edit self, take found: Repair, edit outcomes: List<Outcome>) {
  time = @entries.at(@grouper.members[0]).reception.time
  var sources = List<Matched>()
  sources.reserve_exact(@grouper.members.size)
  for member in @grouper.members {
    reception = @entries.at(member).report()
    sources.push(Matched { bit_errors: distance(reception.bytes, found.packet), reception })
  }

  @reported_count += sources.size
  sketch = Sketch(found.packet)
  if @recent.find(found.packet, sketch, since: time.micros() - @window) is some(packet_number) {
    for matched in take sources {
      @recent.add_copy(packet_number, matched.reception.gateway)
      outcomes.push(:surplus(Surplus { packet_number, matched }))
    }

    return
  }

  @recent.forget_before(time.micros() - 2 * @window)
  number = @recent.add(time.micros(), found.packet, sketch)
  for source in sources { @recent.add_copy(number, source.reception.gateway) }
  outcomes.push(:delivered(Delivery {
    number,
    time,
    payload_size: found.packet.size - @checksum.size(),
    packet: found.packet,
    sources,
    disputed_bits: found.disputed_bits,
    unspent_bits: found.unspent_bits,
  }))
}

// How many of the receptions without an outcome have this id.
pub spec fn Combiner.holds(self, id: Int) -> Int {
  @queue.holds(id) + count_id(@entries.items(), id)
}

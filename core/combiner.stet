// Turns a stream of receptions into packets.
//
// Receptions take turns in order of time. One's turn comes when everything that was heard up to a
// window after it has arrived. An intact reception is delivered, and a damaged one is repaired with
// the later ones that are most like it. What's left over waits for one more window, and is then
// matched with the closest packet that was delivered, or else is lost.
import ./checksum { Checksum }
import ./grouping { Limits, choose_partners }
import ./likeness { Sketch, distance }
import ./outcome {
  Cause, Delivery, Gateway, Loss, Matched, Outcome, Reception, Surplus, are_sound, count_sources,
  mentions, source_bytes,
}
import ./queue { Entry, Queue, Time, count_id, end_of_time }
import ./recent { Recent }
import ./repair { Repair, as_repair, is_sound, repair }
import ./tally { Tally, record }

pub data Settings {
  // A repair has to leave this many check bits unspent. Each one halves the chance that a wrong
  // packet is accepted, and leaves room for one fewer disputed bit.
  min_unspent_bits: Size,

  // The most by which two gateways' timestamps for one transmission can differ.
  window: Duration,

  // A reception isn't taken for a copy of another, or of a packet, that differs from it in more
  // bits than this. Keep it below the usual distance between two different sensors' packets. If
  // those look nothing alike, raising it lets a wide checksum repair heavier damage.
  max_distance: Size = 16,
}

pub type InvalidSettings = more_unspent_bits_than_width | negative_window

InvalidSettings is Shown {
  fn text(self) -> Text {
    match self {
      :more_unspent_bits_than_width => "min_unspent_bits is more than the checksum's width"
      :negative_window => "the window is negative"
    }
  }
}

pub type Rejected = too_short | late

Rejected is Shown {
  fn text(self) -> Text {
    match self {
      :too_short => "the reception is shorter than the checksum"
      :late => "the reception is from before a time that the combiner has advanced to"
    }
  }
}

// In microseconds.
type Window = Int where 0 <= it <= 1 << 60

// A damaged reception that has had its turn, and why that gave no packet.
type Leftover { entry: Entry, cause: Cause }

fn Leftover.is_before(self, other: Leftover) -> Bool { @entry.is_before(other.entry) }

pub type Combiner {
  pub readonly checksum: Checksum,
  pub readonly min_unspent_bits: Size,

  // Each gateway's errors so far, for the receptions that have an outcome.
  pub readonly tallies: Map<Gateway, Tally>,

  // The id that the next reception will get.
  pub readonly next_id: Size,

  window: Window,
  max_distance: Size,
  queue: Queue,
  leftovers: Heap<Leftover>,
  recent: Recent,
} where min_unspent_bits <= checksum.width

pub fn Combiner.new(take checksum: Checksum, settings: Settings) -> Combiner fails InvalidSettings {
  claim if succeeds {
    result.next_id == 0 and every id: Int { result.holds(id) == 0 }
  }

  if settings.min_unspent_bits > checksum.width { fail :more_unspent_bits_than_width }
  if settings.window < 0s { fail :negative_window }

  Combiner {
    checksum,
    min_unspent_bits: settings.min_unspent_bits,
    window: settings.window.micros(),
    max_distance: settings.max_distance,
    tallies: Map(),
    next_id: 0,
    queue: Queue(),
    leftovers: Heap(),
    recent: Recent(),
  }
}

// Takes what a gateway heard, with the checksum at its end, and returns the reception's id.
// Receptions may come in any order.
pub fn Combiner.add(edit self, gateway: Gateway, time: Moment, take bytes: List<u8>) -> Size
    fails Rejected {
  claim if succeeds {
    result == old @next_id
      and @next_id == result + 1
      and every id: Int { @holds(id) == (old self).holds(id) + Int(id == result) }
  } else {
    identical(self, old self)
  }

  if bytes.size < @checksum.size() { fail :too_short }

  // Its packet may have been forgotten, and would then be delivered a second time.
  if time.micros() < @queue.horizon { fail :late }

  id = @next_id
  @next_id += 1
  sketch = Sketch(bytes)
  is_intact = @checksum.passes(bytes)
  @queue.add(Entry { reception: Reception { id, gateway, time, bytes }, sketch, is_intact })
  id
}

// Says that every reception from before `time` has been added, and returns the outcomes that this
// settles. A packet comes out once `time` is more than a window after it, and every reception has
// its outcome after two. A time earlier than one already given does nothing.
pub fn Combiner.advance(edit self, time: Moment) -> List<Outcome> { @settle(time.micros()) }

// Ends the stream, and returns all of the remaining outcomes. Any reception after this is late.
pub fn Combiner.finish(edit self) -> List<Outcome> { @settle(end_of_time) }

// Returns the number of receptions that have no outcome yet.
pub fn Combiner.pending(self) -> Int { @queue.size() + @leftovers.size }

fn Combiner.settle(edit self, horizon: Time) -> List<Outcome> {
  claim terminates
  claim @approves(result)
  claim every id: Int { @holds(id) + mentions(result, id) == (old self).holds(id) }

  @queue.advance(horizon)
  var outcomes = List<Outcome>()
  while @queue.ready.first() is some(next) and next.time() + @window < @queue.horizon {
    decreases @queue.ready.size
    invariant @approves(outcomes)
    invariant every id: Int { @holds(id) + mentions(outcomes, id) == (old self).holds(id) }

    entry = @queue.remove(0)
    @expire(entry.time(), edit outcomes)
    @take_turn(entry, edit outcomes)
  }

  @expire(@queue.horizon - @window, edit outcomes)
  for settled in outcomes { record(edit @tallies, settled) }
  outcomes
}

// Lets go of what can't matter to any turn from `next_turn` on.
fn Combiner.expire(edit self, next_turn: Int, edit outcomes: List<Outcome>) {
  claim if (old self).approves(old outcomes) { @approves(outcomes) }
  claim every id: Int { @tracks(outcomes, id) == (old self).tracks(old outcomes, id) }

  while @leftovers.peek() is some(oldest) and oldest.entry.time() + @window < next_turn {
    invariant if (old self).approves(old outcomes) { @approves(outcomes) }
    invariant every id: Int { @tracks(outcomes, id) == (old self).tracks(old outcomes, id) }

    leftover = @leftovers.pop((a, b) => a.is_before(b)) else never
    outcomes.push(@match_leftover(leftover))
  }

  @recent.forget_before(next_turn - 2 * @window)
}

// Leftovers expire before any packet from more than a window after them is delivered.
fn Combiner.match_leftover(edit self, take leftover: Leftover) -> Outcome {
  claim result is not :delivered(_)
  claim every id: Int {
    result.mentions(id) == Int(leftover.entry.reception.id == id)
  }

  Leftover { entry, cause } = take leftover
  nearest = @recent.nearest(entry, since: entry.time() - @window, max_distance: @max_distance)
    else return :lost(Loss { reception: entry.reception, cause })

  @recent.add_copy(nearest.number, entry.reception.gateway)
  matched = Matched { reception: entry.reception, bit_errors: nearest.distance }
  :surplus(Surplus { packet_number: nearest.number, matched })
}

fn Combiner.leave_over(edit self, take group: List<Entry>, cause: Cause) {
  claim every id: Int { @holds(id) == (old self).holds(id) + count_id(old group, id) }

  for done, entry in take group {
    invariant every id: Int {
      @holds(id) == (old self).holds(id) + count_id((old group)[..done], id)
    }

    @leftovers.push(Leftover { entry, cause }, (a, b) => a.is_before(b))
  }
}

fn Combiner.take_turn(edit self, take entry: Entry, edit outcomes: List<Outcome>) {
  claim @queue.ready.size <= old @queue.ready.size
  claim if (old self).approves(old outcomes) { @approves(outcomes) }
  claim every id: Int {
    @tracks(outcomes, id) == (old self).tracks(old outcomes, id) + Int(entry.reception.id == id)
  }

  if entry.is_intact {
    whole = as_repair(@checksum, entry.reception.bytes)
    @deliver(whole, [entry], edit outcomes)
    return
  }

  partners = @partners_for(entry)
  if partners.is_empty() {
    @leave_over([entry], :no_close_copy)
    return
  }

  var group = @queue.remove_all(partners)
  group.insert(0, entry)
  copies = group.map(member => member.reception.bytes[..])
  found = repair(@checksum, copies, @min_unspent_bits) catch refusal {
    @leave_over(group, :refused(refusal))
    return
  }

  @deliver(found, group, edit outcomes)
}

fn Combiner.partners_for(edit self, seed: Entry) -> List<Size> {
  max_disputes = @checksum.width - @min_unspent_bits
  max_distance = min(@max_distance, max_disputes)

  // A delivered packet that's as close as a partner has to be is already a solution. Solving
  // without it could only give it again, or give a second one.
  if @recent.nearest(seed, seed.time() - @window, max_distance) is not none { return [] }
  limits = Limits { until: seed.time() + @window, max_distance, max_disputes }
  choose_partners(seed, @queue.ready, limits)
}

// Delivers a packet, unless the same one was delivered within a window of the group's first entry.
fn Combiner.deliver(
  edit self,
  take found: Repair,
  take group: List<Entry>,
  edit outcomes: List<Outcome>,
) {
  require group.size > 0
  proved require is_sound(found, @checksum, entry_bytes(group), @min_unspent_bits)
  claim if (old self).approves(old outcomes) { @approves(outcomes) }
  claim every id: Int {
    mentions(outcomes, id) == mentions(old outcomes, id) + count_id(old group, id)
  }

  time = group[0].reception.time
  sources = compare_with(found.packet, group)
  sketch = Sketch(found.packet)
  if @recent.find(found.packet, sketch, since: time.micros() - @window) is some(packet_number) {
    spec all = sources
    for done, matched in take sources {
      invariant every id: Int {
        mentions(outcomes, id) == mentions(old outcomes, id) + count_sources(all[..done], id)
      }

      @recent.add_copy(packet_number, matched.reception.gateway)
      outcomes.push(:surplus(Surplus { packet_number, matched }))
    }

    return
  }

  number = @recent.add(time.micros(), found.packet, sketch)
  for source in sources { @recent.add_copy(number, source.reception.gateway) }
  outcomes.push(:delivered(Delivery {
    number,
    time,
    payload_size: found.packet.size - @checksum.size(),
    packet: found.packet,
    sources,
    disputed_bits: found.disputed_bits,
    unspent_bits: found.unspent_bits,
  }))
}

fn compare_with(packet: [u8], take group: List<Entry>) -> List<Matched> {
  claim source_bytes(result) == entry_bytes(old group)
  claim every id: Int { count_sources(result, id) == count_id(old group, id) }

  var sources = List<Matched>()
  for done, entry in take group {
    invariant source_bytes(sources) == entry_bytes((old group)[..done])

    bit_errors = distance(entry.reception.bytes, packet)
    sources.push(Matched { reception: entry.reception, bit_errors })
  }

  sources
}

// How many of the receptions without an outcome have this id.
pub spec fn Combiner.holds(self, id: Int) -> Int {
  @queue.holds(id) + @leftovers.items().count(leftover => leftover.entry.reception.id == id)
}

// Whether every delivery among these outcomes is a sound repair, by this Combiner's settings.
spec fn Combiner.approves(self, outcomes: [Outcome]) -> Bool {
  are_sound(outcomes, @checksum, @min_unspent_bits)
}

spec fn entry_bytes(group: [Entry]) -> [[u8]] { group.map(member => member.reception.bytes[..]) }

// How many times a reception is either waiting or in an outcome. No step changes this.
spec fn Combiner.tracks(self, outcomes: [Outcome], id: Int) -> Int {
  @holds(id) + mentions(outcomes, id)
}

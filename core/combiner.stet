// Turns a stream of receptions into packets.
//
// Receptions take turns in order of time. One's turn comes when everything that was heard up to a
// window after it has arrived.
import ./checksum { Checksum }
import ./grouping { Limits, choose_partners }
import ./likeness { Sketch, distance }
import ./outcome { Delivery, Gateway, Loss, Matched, Outcome, Reception, Surplus }
import ./queue { Entry, Queue, Time, end_of_time }
import ./recent { Recent }
import ./repair { Repair, repair }

pub data Settings {
  // A repair has to leave this many check bits unspent. Each one halves the chance that a wrong
  // packet is accepted, and leaves room for one fewer disputed bit.
  min_unspent_bits: Size,

  // The most by which two gateways' timestamps for one transmission can differ.
  window: Duration,

  // Receptions that differ in more bits than this are never taken for copies of each other. The
  // default is the checksum's width. Lower it if different sensors send very similar packets.
  max_distance: Size? = none,
}

pub type InvalidSettings = more_unspent_bits_than_width | negative_window

InvalidSettings is Shown {
  fn text(self) -> Text {
    match self {
      :more_unspent_bits_than_width => "min_unspent_bits is more than the checksum's width"
      :negative_window => "the window is negative"
    }
  }
}

pub type Rejected = too_short | late

Rejected is Shown {
  fn text(self) -> Text {
    match self {
      :too_short => "the reception is shorter than the checksum"
      :late => "the reception is from before a time that the combiner has advanced to"
    }
  }
}

// In microseconds.
type Window = Int where 0 <= it <= 1 << 60

pub type Combiner {
  pub readonly checksum: Checksum,
  pub readonly min_unspent_bits: Size,
  window: Window,
  max_distance: Size,
  next_id: Size,
  queue: Queue,
  recent: Recent,
} where min_unspent_bits <= checksum.width

pub fn Combiner.new(take checksum: Checksum, settings: Settings) -> Combiner fails InvalidSettings {
  if settings.min_unspent_bits > checksum.width { fail :more_unspent_bits_than_width }
  if settings.window < 0s { fail :negative_window }

  Combiner {
    max_distance: settings.max_distance else checksum.width,
    checksum,
    min_unspent_bits: settings.min_unspent_bits,
    window: settings.window.micros(),
    next_id: 0,
    queue: Queue(),
    recent: Recent(),
  }
}

// Takes what a gateway heard, with the checksum at its end, and returns the reception's id.
// Receptions may come in any order.
pub fn Combiner.add(edit self, gateway: Gateway, time: Moment, take bytes: List<u8>) -> Size
    fails Rejected {
  if bytes.size < @checksum.size() { fail :too_short }

  // Its packet may have been forgotten, and would then be delivered a second time.
  if time.micros() < @queue.horizon { fail :late }

  id = @next_id
  @next_id += 1
  sketch = Sketch(bytes)
  is_intact = @checksum.passes(bytes)
  @queue.add(Entry { reception: Reception { id, gateway, time, bytes }, sketch, is_intact })
  id
}

// Says that every reception from before `time` has been added, and returns the outcomes that this
// settles. A time earlier than one already given does nothing.
pub fn Combiner.advance(edit self, time: Moment) -> List<Outcome> { @settle(time.micros()) }

// Ends the stream, and returns all of the remaining outcomes. Any reception after this is late.
pub fn Combiner.finish(edit self) -> List<Outcome> { @settle(end_of_time) }

// Returns the number of receptions that have no outcome yet.
pub fn Combiner.pending(self) -> Int { @queue.size() }

fn Combiner.settle(edit self, horizon: Time) -> List<Outcome> {
  @queue.advance(horizon)
  var outcomes = List<Outcome>()
  while @queue.ready.first() is some(next) and next.time() + @window < @queue.horizon {
    entry = @queue.remove(0)
    @recent.forget_before(entry.time() - @window)
    @take_turn(entry, edit outcomes)
  }

  outcomes
}

fn Combiner.take_turn(edit self, take entry: Entry, edit outcomes: List<Outcome>) {
  if entry.is_intact {
    packet = entry.reception.bytes
    @deliver(
      Repair { packet, disputed_bits: 0, unspent_bits: @checksum.width },
      [entry],
      edit outcomes,
    )
    return
  }

  partners = choose_partners(entry, @queue.ready, @limits_for(entry))
  if partners.is_empty() {
    outcomes.push(:lost(Loss { reception: entry.reception, cause: :no_close_copy }))
    return
  }

  var group = @queue.remove_all(partners)
  group.insert(0, entry)
  copies = group.map(member => member.reception.bytes[..])
  found = repair(@checksum, copies, @min_unspent_bits) catch refusal {
    for member in take group {
      outcomes.push(:lost(Loss { reception: member.reception, cause: :refused(refusal) }))
    }

    return
  }

  @deliver(found, group, edit outcomes)
}

fn Combiner.limits_for(self, seed: Entry) -> Limits {
  max_disputes = @checksum.width - @min_unspent_bits
  Limits {
    until: seed.time() + @window,
    max_distance: min(@max_distance, max_disputes),
    max_disputes,
  }
}

// Delivers a packet, unless the same one was delivered within a window of the group's first entry.
fn Combiner.deliver(
  edit self,
  take found: Repair,
  take group: List<Entry>,
  edit outcomes: List<Outcome>,
) {
  require group.size > 0

  time = group[0].reception.time
  var sources = List<Matched>()
  for entry in take group {
    bit_errors = distance(entry.reception.bytes, found.packet)
    sources.push(Matched { reception: entry.reception, bit_errors })
  }

  if @recent.find(found.packet, since: time.micros() - @window) is some(packet_number) {
    for matched in take sources { outcomes.push(:surplus(Surplus { packet_number, matched })) }
    return
  }

  outcomes.push(:delivered(Delivery {
    number: @recent.add(time.micros(), found.packet),
    time,
    payload_size: found.packet.size - @checksum.size(),
    packet: found.packet,
    sources,
    disputed_bits: found.disputed_bits,
    unspent_bits: found.unspent_bits,
  }))
}

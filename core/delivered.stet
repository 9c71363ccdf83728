// Numbers the packets that a Combiner delivers, and remembers each for as long as a copy of it
// could still turn up.
import ./entry { Entry, Time, Window, unmarked }
import ./likeness { Sketch }
import ./marks { is_marked, is_near }
import ./outcome { Gateway, Matched, Sent, has_no_duplicates }
import ./packed { Packed }
import ./recent { Nearest, Recent, is_same }
import ./words { differing_bits }

part proofs/delivered

// How a packet comes to be delivered.
pub type Origin =
  // It's intact or repaired in its first source's turn, which is one window after it.
  | direct

  // It's a muted gateway's intact reception, and comes out after two windows.
  | rescued

  // It's from a second chance, and comes out after three.
  | voted

pub type Delivered {
  pub readonly window: Window,
  pub readonly may_vote: Bool,

  // This is also the number that the next packet will get.
  pub readonly count: Size = 0,

  // A Recent keeps its packets in order of time, so each origin needs its own.
  pub readonly direct: Recent,
  pub readonly rescued: Recent,
  pub readonly voted: Recent,

  // Every packet so far, in order of number.
  pub readonly history: ProofOnly<List<Sent>> = proof_only([]),
}
  claim @count == @history.size and has_no_duplicates(@history, @window)
  claim are_shared_out(@history, @direct.history, @rescued.history, @voted.history)
  claim @direct.forgotten + memory(:direct, @window, @may_vote) <= @direct.latest()
  claim @rescued.forgotten + memory(:rescued, @window, @may_vote) <= @rescued.latest()
  claim @voted.forgotten + memory(:voted, @window, @may_vote) <= @voted.latest()

// How far behind the latest packet of its origin another has to be remembered. A reception may wait
// for two windows, or three if it votes, and then looks back one more. The latest packet has
// already waited for one, two or three of those.
inline fn memory(origin: Origin, window: Window, may_vote: Bool) -> Int {
  match origin {
    :direct => if may_vote { 3 * window } else { 2 * window }
    :rescued => 2 * window
    :voted => window
  }
}

// A packet from this time could come out now, since none that falls due after it has.
pub spec fn Delivered.is_due(self, origin: Origin, time: Int) -> Bool {
  (direct, rescued, voted) = (@direct.latest(), @rescued.latest(), @voted.latest())
  match origin {
    :direct => direct <= time and rescued < time - @window and voted < time - @window
    :rescued => direct <= time + @window and rescued <= time and voted < time - @window
    :voted =>
      @may_vote and direct <= time + 2 * @window and rescued <= time + @window and voted <= time
  }
}

// These bytes haven't been delivered within a window of this time.
pub spec fn Delivered.is_new(self, bytes: [u8], time: Int) -> Bool {
  has_none_like(@direct.history, bytes, time, @window)
    and has_none_like(@rescued.history, bytes, time, @window)
    and has_none_like(@voted.history, bytes, time, @window)
}

// It has the same packets, though more gateways may have heard them.
pub spec fn Delivered.is_like(self, before: Delivered) -> Bool {
  @direct.is_like(before.direct)
    and @rescued.is_like(before.rescued)
    and @voted.is_like(before.voted)
}

// The packets that weren't voted are just as they were, and so is who has heard them.
pub spec fn Delivered.differs_only_by_votes(self, before: Delivered) -> Bool {
  @direct.is_just_like(before.direct) and @rescued.is_just_like(before.rescued)
}

pub fn Delivered.new(window: Window, may_vote: Bool) -> Delivered {
  Delivered { window, may_vote, direct: Recent(), rescued: Recent(), voted: Recent() }
}

// Gives a packet the next number, and returns its place in its origin's Recent.
pub inline fn Delivered.add(
  edit self,
  origin: Origin,
  time: Time,
  packet: Packed,
  sketch: Sketch,
  sources: [Matched],
) -> Size {
  spec sent = Sent { number: old @count, time, bytes: packet.bytes() }
  proved require @is_due(origin, time) and sketch.is_of(packet.bytes())
  proved require @is_new(packet.bytes(), time)
  claim @history == old @history + [sent] and @has_added(old self, origin, sent)
  claim if origin is :direct { result == old @direct.history.size }

  spec history = @history + [sent]
  proof packet_is_new(@history, @direct.history, @rescued.history, @voted.history, sent, @window)
  edit recent = match origin {
    :direct => @direct
    :rescued => @rescued
    :voted => @voted
  }

  recent.forget_before(time - memory(origin, @window, @may_vote))
  place = recent.add(@count, time, packet, sketch)
  note_sources(edit recent, place, sources)
  @count += 1
  @history = proof_only(history)
  place
}

inline fn note_sources(edit recent: Recent, place: Size, sources: [Matched]) {
  claim recent.is_like(old recent)

  for source in sources { recent.add_copy(place, source.reception.gateway) }
}

// Returns the number of the latest packet with the same bytes as one that's due, within a window of
// it. The origins that come out later than its own are too far behind to have one.
pub inline fn Delivered.match_same(
  edit self,
  origin: Origin,
  time: Time,
  packet: Packed,
  sketch: Sketch,
  sources: [Matched],
) -> Size? {
  proved require @is_due(origin, time) and sketch.is_of(packet.bytes())
  claim @is_like(old self) and if origin is not :direct { @differs_only_by_votes(old self) }
  claim if result is some(number) {
    @history.get(number) is some(sent)
      and is_same(sent, packet.bytes(), time - @window, time + @window)
      and if origin is :direct { @direct.history.has(sent) }
  } else {
    @is_new(packet.bytes(), time)
  }

  (since, until) = (time - @window, time + @window)
  if origin is :direct {
    // Only these sources are noted. A vote mustn't change who has heard a packet, and a rescue is
    // only tried once its gateway has heard every such packet.
    place = try @direct.find(packet, sketch, since, until)
    note_surplus(edit @direct, place, sources)
    return @direct.packet_number(place)
  }

  direct = find_number(edit @direct, packet, sketch, since, until)
  rescued = find_number(edit @rescued, packet, sketch, since, until)

  // Two of them are over a window apart, so the later one came out last.
  if direct is some(first) and rescued is some(second) { return max(first, second) }
  if origin is :rescued { return direct else rescued }

  // No voted packet is later than this one, so it would be the earlier of two.
  direct else rescued else find_number(edit @voted, packet, sketch, since, until)
}

inline fn find_number(
  edit recent: Recent,
  packet: Packed,
  sketch: Sketch,
  since: Time,
  until: Time,
) -> Size? {
  proved require since >= recent.forgotten and sketch.is_of(packet.bytes())

  recent.find(packet, sketch, since, until).map(place => recent.packet_number(place))
}

inline fn note_surplus(edit recent: Recent, place: Size, sources: [Matched]) {
  claim recent.is_like(old recent)

  for source in sources {
    gateway = source.reception.gateway
    if not recent.was_heard_by(place, gateway) { recent.add_copy(place, gateway) }
  }
}

// Returns whether a seed is this close to a packet that its gateway hasn't heard. Only a direct one
// can be within a window of it.
pub inline fn Delivered.has_match_for(
  edit self,
  seed: Entry,
  limit: Size,
  mark_radius: u8,
) -> Bool {
  proved require @is_due(:direct, seed.time())
  proved require mark_radius < unmarked and is_marked(seed, @direct.history, mark_radius, @window)
  claim @is_like(old self)

  @direct.nearest_to(seed, limit, mark_radius, @window) is not none
}

pub data Match { packet_number: Size, bit_errors: Size }

// Finds the closest direct or rescued packet that a leftover's gateway hasn't heard, or the latest
// of several. That gateway then counts as having heard it.
pub inline fn Delivered.match_copy(
  edit self,
  entry: Entry,
  limit: Size,
  mark_radius: u8,
) -> Match? {
  spec since = entry.time() - old @window
  proved require since >= @direct.forgotten and since >= @rescued.forgotten
  proved require mark_radius < unmarked and is_marked(entry, @direct.history, mark_radius, @window)
  claim @is_like(old self)
  claim if result is some(Match { packet_number, bit_errors }) {
    @history.get(packet_number) is some(sent)
      and (@direct.history.has(sent) or @rescued.history.has(sent))
      and is_near(sent, entry.bytes.bytes(), since, limit)
      and bit_errors == differing_bits(entry.bytes.bytes(), sent.bytes)
  }

  direct = @direct.nearest_to(entry, limit, mark_radius, @window)
  if not @rescued.is_empty()
      and @rescued.search(entry, entry.time() - @window, limit) is some(found) {
    is_beaten = direct is some(rival)
      and (rival.distance, -@direct.time(rival.place))
        < (found.distance, -@rescued.time(found.place))
    if not is_beaten { return note_match(edit @rescued, found, entry.gateway) }
  }

  note_match(edit @direct, try direct, entry.gateway)
}

inline fn note_match(edit recent: Recent, nearest: Nearest, gateway: Gateway) -> Match {
  recent.add_copy(nearest.place, gateway)
  Match { packet_number: recent.packet_number(nearest.place), bit_errors: nearest.distance }
}

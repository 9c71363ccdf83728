// Remembers the packets that were just delivered, so that their other copies can be recognized.
import ./entry { Entry, Time, start_of_time, unmarked }
import ./hashing { hash }
import ./index { Index, Item }
import ./likeness { Sketch, distance_within }
import ./marks { closest, is_as_good, is_marked, is_near }
import ./outcome { Gateway, Sent }
import ./packed { Packed }
import ./ring { Ring }
import ./words { differing_bits }

part proofs/recent

type Known {
  packet_number: Size = 0,
  time: Time = 0,
  bytes: Packed = packed.empty,

  // Each gateway that heard it sets one bit here, so their chain seldom has to be followed.
  gateway_bits: u64 = 0,
  last_hearing: Int = no_hearing,
}

// A link in the chain of the gateways that heard one packet.
type Hearing { gateway: Gateway = 0, previous: Int = no_hearing }

const no_hearing = -1

inline fn gateway_bit(gateway: Gateway) -> u64 { u64(1) << hash(gateway, 6) }

// The packets' places are in order of time. Each also has the `packet_number` that it was
// delivered with, which counts packets that aren't here too.
type Packets { known: Ring<Known>, hearings: Ring<Hearing> }
  claim every place in @hearings.first..@hearings.end { @hearings.item(place).previous < place }
  claim every place in @known.first..@known.end { @known.item(place).last_hearing < @hearings.end }

inline fn Packets.was_heard_by(self, known: Known, gateway: Gateway) -> Bool {
  claim result == @records(known, gateway)

  known.gateway_bits & gateway_bit(gateway) != 0 and @chain_has(known.last_hearing, gateway)
}

fn Packets.chain_has(self, last: Int, gateway: Gateway) -> Bool {
  claim result == @is_in_chain(last, gateway)

  var place = last
  while place != no_hearing and @hearings.at(place).gateway != gateway {
    decreases max(place + 1, 0)

    place = @hearings.at(place).previous
  }

  place != no_hearing
}

// Returns the place of the first hearing in a packet's chain.
fn Packets.first_hearing(self, known: Known) -> Size {
  var place = known.last_hearing
  while @hearings.at(place).previous != no_hearing {
    decreases max(place + 1, 0)

    prove @hearings.at(place) == @hearings.item(place)
    place = @hearings.at(place).previous
  }

  place
}

// This is earlier than any search goes back to, which may be a few windows before `start_of_time`.
const nothing_forgotten = Int.min_value()

pub type Recent {
  packets: Packets,
  index: Index,

  // Scratch space for what a search turns up.
  found: List<Int> = [],

  // Every packet so far. Those from before `forgotten` may have left the ring and the index.
  pub readonly history: ProofOnly<List<Sent>> = proof_only([]),
  pub readonly forgotten: ProofOnly<Int> = proof_only(nothing_forgotten),
}
  claim @history.size == @packets.known.end and @index.end == @history.size
  claim every later, sent in @history {
    sent.time <= @index.latest and every earlier in 0..later { @history[earlier].time <= sent.time }
  }
  claim every place, sent in @history {
    if place < @packets.known.first {
      sent.time < @forgotten
    } else {
      remembers(@packets.known.item(place), sent)
    }
  }
  claim every place in @packets.known.first..@packets.known.end {
    known = @packets.known.item(place)
    known.time < @forgotten or @index.has(Item { packet: known.bytes, time: known.time, place })
  }

// The time of the last packet.
pub spec fn Recent.latest(self) -> Int {
  claim every sent in @history { sent.time <= result }

  @index.latest
}

pub spec fn Recent.is_like(self, before: Recent) -> Bool {
  @history == before.history and @forgotten == before.forgotten and @latest() == before.latest()
}

// It's also unchanged in which gateways it has noted.
pub spec fn Recent.is_just_like(self, before: Recent) -> Bool {
  @is_like(before) and identical(@packets, before.packets)
}

// A packet with these bytes has been delivered, from `since` or later.
pub spec fn Recent.has_since(self, bytes: [u8], since: Int) -> Bool {
  any sent in @history { sent.time >= since and sent.bytes == bytes }
}

// The packet is near a reception, and isn't noted as heard by its gateway.
pub spec fn Recent.may_match(self, place: Int, heard: Entry, since: Int, limit: Int) -> Bool {
  @history.get(place) is some(sent)
    and is_near(sent, heard.bytes.bytes(), since, limit)
    and not @packets.records(@packets.known.item(place), heard.gateway)
}

// What's been found is a match at its true distance, and no better one has been missed.
pub spec fn Recent.is_best(self, found: Nearest?, heard: Entry, since: Int, limit: Int) -> Bool {
  (if found is some(Nearest { place, distance }) {
    @may_match(place, heard, since, limit)
      and distance == differing_bits(heard.bytes.bytes(), @history[place].bytes)
  })
    and every place, sent in @history {
      if @may_match(place, heard, since, limit) {
        found is some(best)
          and is_as_good(
            best.distance,
            best.place,
            differing_bits(heard.bytes.bytes(), sent.bytes),
            place,
          )
      }
    }
}

pub data Nearest { place: Size, distance: Size }

pub fn Recent.new() -> Recent {
  claim result.history.size == 0 and result.latest() == start_of_time
  claim result.forgotten == nothing_forgotten

  packets = Packets { known: Ring.new(Known {}), hearings: Ring.new(Hearing {}) }
  Recent { packets, index: Index() }
}

// Returns the new packet's place. The caller must then note the gateways that heard it.
pub inline fn Recent.add(
  edit self,
  packet_number: Size,
  time: Time,
  take bytes: Packed,
  sketch: Sketch,
) -> Size {
  spec sent = Sent { number: packet_number, time, bytes: (old bytes).bytes() }
  proved require time >= @latest() and sketch.is_of(bytes.bytes())
  claim result == old @history.size and @history == old @history + [sent]
  claim @latest() == time and @forgotten == old @forgotten

  @history = proof_only(@history + [sent])
  place = @packets.known.push(Known { packet_number, time, bytes })
  @index.add(sketch, time, place)
  place
}

pub inline fn Recent.packet_number(self, place: Size) -> Size {
  claim @history.get(place) is some(sent) and result == sent.number

  @packets.known.at(place).packet_number
}

pub inline fn Recent.time(self, place: Size) -> Time {
  claim @history.get(place) is some(sent) and result == sent.time

  @packets.known.at(place).time
}

pub inline fn Recent.is_empty(self) -> Bool { @packets.known.first == @packets.known.end }

pub inline fn Recent.was_heard_by(self, place: Size, gateway: Gateway) -> Bool {
  @packets.was_heard_by(@packets.known.at(place), gateway)
}

// Notes that one more gateway heard a packet.
pub inline fn Recent.add_copy(edit self, place: Size, gateway: Gateway) {
  claim @is_like(old self)

  @packets.add_hearing(place, gateway)
}

inline fn Packets.add_hearing(edit self, place: Size, gateway: Gateway) {
  claim @known.first == old @known.first and @known.end == old @known.end
  claim every other in @known.first..@known.end {
    @known.item(other).packet_number == (old @known).item(other).packet_number
      and @known.item(other).time == (old @known).item(other).time
      and @known.item(other).bytes == (old @known).item(other).bytes
  }

  edit known = @known.at(place)
  prove known == (old @known).item(place)
  known.last_hearing = @hearings.push(Hearing { gateway, previous: known.last_hearing })
  known.gateway_bits |= gateway_bit(gateway)
}

// Returns the place of the latest packet with just these bytes, from `since` up to `until`.
pub simd fn Recent.find(
  edit self,
  packet: Packed,
  sketch: Sketch,
  since: Time,
  until: Time,
) -> Size? {
  proved require since >= @forgotten and sketch.is_of(packet.bytes())
  claim @is_just_like(old self)
  claim if result is some(place) {
    @history.get(place) is some(sent) and is_same(sent, packet.bytes(), since, until)
  }

  claim every place, sent in @history {
    if is_same(sent, packet.bytes(), since, until) { result is some(latest) and place <= latest }
  }

  @index.search(proof_only(packet), sketch, 0, since, edit @found)
  proof words.only_equals_have_no_distance(packet.bytes(), packet.bytes())

  var latest = -1
  for done, place in @found {
    invariant latest < 0
      or (@history.get(latest) is some(sent) and is_same(sent, packet.bytes(), since, until))
    invariant every earlier in @found[..done] {
      if @history.get(earlier) is some(sent) and is_same(sent, packet.bytes(), since, until) {
        earlier <= latest
      }
    }

    if place < @packets.known.first { continue }
    known = @packets.known.at(place)
    prove known == @packets.known.item(place)
    if since <= known.time <= until and known.bytes == packet { latest = max(latest, place) }
  }

  Size.of(latest)
}

// The packet has these bytes, and is from `since` up to `until`.
pub spec fn is_same(sent: Sent, bytes: [u8], since: Int, until: Int) -> Bool {
  since <= sent.time <= until and sent.bytes == bytes
}

// Finds the packet within a window that a damaged reception is most like, or the latest of several.
// One that its gateway has already heard doesn't count. Its mark usually has the answer, since
// every packet within the mark radius has tried to mark it.
pub inline fn Recent.nearest_to(
  edit self,
  entry: Entry,
  limit: Size,
  mark_radius: u8,
  window: Int,
) -> Nearest? {
  proved require entry.time() - window >= @forgotten and mark_radius < unmarked
  proved require is_marked(entry, @history, mark_radius, window)
  claim @is_like(old self) and (old self).is_best(result, entry, entry.time() - window, limit)

  spec marker = closest(@history, entry.bytes.bytes(), entry.time() - window, mark_radius)
  if entry.distance == unmarked {
    if limit <= mark_radius { return none }
  } else if entry.distance > limit {
    return none
  } else if @packets.known.end - @packets.known.first <= u32.max_value() {
    // With no more packets than that, a mark's 32 bits tell them all apart.
    place = @packets.known.first + Int(entry.mark -% u32.wrap(@packets.known.first))
    prove place == marker

    if not @was_heard_by(place, entry.gateway) {
      return Nearest { place, distance: entry.distance }
    }
  }

  @search(entry, since: entry.time() - window, limit)
}

// Finds the same packet as `nearest_to`, without a mark.
pub simd fn Recent.search(edit self, heard: Entry, since: Time, max_distance: Size) -> Nearest? {
  proved require since >= @forgotten
  claim @is_like(old self) and (old self).is_best(result, heard, since, max_distance)

  var best = -1, least = max_distance
  @index.search(proof_only(heard.bytes), Sketch(heard.bytes), max_distance, since, edit @found)
  prove every place, sent in @history {
    not is_near(sent, heard.bytes.bytes(), since, max_distance) or @found.has(place)
  }

  for done, place in @found {
    invariant if best < 0 {
      least == max_distance
    } else {
      (old self).may_match(best, heard, since, max_distance)
        and least == differing_bits(heard.bytes.bytes(), @history[best].bytes)
    }

    invariant every earlier in @found[..done] {
      if (old self).may_match(earlier, heard, since, max_distance) {
        best >= 0
          and is_as_good(
            least,
            best,
            differing_bits(heard.bytes.bytes(), @history[earlier].bytes),
            earlier,
          )
      }
    }

    if place < @packets.known.first { continue }
    known = @packets.known.at(place)
    prove known == @packets.known.item(place) and remembers(known, @history[place])
    if known.time < since { continue }
    bits = distance_within(heard.bytes, known.bytes, least) else continue
    if bits == least and place < best { continue }
    if not @packets.was_heard_by(known, heard.gateway) { (best, least) = (place, bits) }
  }

  if best < 0 { none } else { Nearest { place: best, distance: least } }
}

// Packets are forgotten this many at a time.
const batch_size = 64

// Frees some of the room that's taken by packets from before this time.
pub fn Recent.forget_before(edit self, time: Int) {
  claim @history == old @history and @latest() == (old self).latest()
  claim @forgotten == max(old @forgotten, time)

  @forgotten = proof_only(max(@forgotten, time))
  while @packets.known.end - @packets.known.first > batch_size {
    decreases @packets.known.end - @packets.known.first

    last = @packets.known.first + batch_size - 1
    if @packets.known.at(last).time >= time { return }
    @forget_batch(time)
  }
}

inline fn Recent.forget_batch(edit self, time: Int) {
  proved require time <= @forgotten
    and @history.get(@packets.known.first + batch_size - 1) is some(last)
    and last.time < time
  claim @is_like(old self) and @packets.known.first > old @packets.known.first

  @packets.known.remove_before(@packets.known.first + batch_size)
  oldest = @packets.known.at(@packets.known.first)
  @packets.hearings.remove_before(@packets.first_hearing(oldest))
  @index.forget_before(time)
}

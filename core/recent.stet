// Remembers the packets that were just delivered, so that their other copies can be recognized.
import ./entry { Entry, Time, start_of_time, unmarked }
import ./hashing { hash }
import ./index { Index, Item }
import ./likeness { Sketch, distance_within }
import ./marks { closest, is_as_good, is_marked, is_near }
import ./outcome { Gateway, Sent }
import ./packed { Packed }
import ./ring { Ring }
import ./words { differing_bits }

part proofs/recent

type Known {
  packet_number: Size = 0,
  time: Time = 0,
  bytes: Packed = packed.empty,

  // Each gateway that heard it sets one bit here, so their chain seldom has to be followed.
  gateway_bits: u64 = 0,
  last_hearing: Int = no_hearing,
}

// A link in the chain of the gateways that heard one packet.
type Hearing { gateway: Gateway = 0, previous: Int = no_hearing }

const no_hearing = -1

inline fn gateway_bit(gateway: Gateway) -> u64 { u64(1) << hash(gateway, 6) }

// The packets are numbered here in order of time. Each also has the `packet_number` that it was
// delivered with, which counts packets that aren't here too.
type Packets { known: Ring<Known>, hearings: Ring<Hearing> }
  claim every number in @hearings.first..@hearings.end { @hearings.item(number).previous < number }
  claim every number in @known.first..@known.end {
    @known.item(number).last_hearing < @hearings.end
  }

inline fn Packets.was_heard_by(self, known: Known, gateway: Gateway) -> Bool {
  claim result == @records(known, gateway)

  known.gateway_bits & gateway_bit(gateway) != 0 and @chain_has(known.last_hearing, gateway)
}

fn Packets.chain_has(self, last: Int, gateway: Gateway) -> Bool {
  claim result == @is_in_chain(last, gateway)

  var number = last
  while number != no_hearing and @hearings.at(number).gateway != gateway {
    decreases max(number + 1, 0)

    number = @hearings.at(number).previous
  }

  number != no_hearing
}

// Returns the number of the first hearing in a packet's chain.
fn Packets.first_hearing(self, known: Known) -> Size {
  var number = known.last_hearing
  while @hearings.at(number).previous != no_hearing {
    decreases max(number + 1, 0)

    prove @hearings.at(number) == @hearings.item(number)
    number = @hearings.at(number).previous
  }

  number
}

// This is earlier than any search goes back to, which may be a few windows before `start_of_time`.
const nothing_forgotten = Int.min_value()

pub type Recent {
  packets: Packets,
  index: Index,

  // Scratch space for what a search turns up.
  found: List<Int> = [],

  // Every packet so far. Those from before `forgotten` may have left the ring and the index.
  pub readonly history: ProofOnly<List<Sent>> = proof_only([]),
  pub readonly forgotten: ProofOnly<Int> = proof_only(nothing_forgotten),
}
  claim @history.size == @packets.known.end and @index.end == @history.size
  claim every later, sent in @history {
    sent.time <= @index.latest and every earlier in 0..later { @history[earlier].time <= sent.time }
  }
  claim every number, sent in @history {
    if number < @packets.known.first {
      sent.time < @forgotten
    } else {
      remembers(@packets.known.item(number), sent)
    }
  }
  claim every number in @packets.known.first..@packets.known.end {
    known = @packets.known.item(number)
    known.time < @forgotten
      or @index.has(Item { packet: known.bytes, time: known.time, place: number })
  }

// The time of the last packet.
pub spec fn Recent.latest(self) -> Int {
  claim every sent in @history { sent.time <= result }

  @index.latest
}

pub spec fn Recent.is_like(self, before: Recent) -> Bool {
  @history == before.history and @forgotten == before.forgotten and @latest() == before.latest()
}

// It's also unchanged in which gateways it has noted.
pub spec fn Recent.is_just_like(self, before: Recent) -> Bool {
  @is_like(before) and identical(@packets, before.packets)
}

// A packet with these bytes has been delivered, from `since` or later.
pub spec fn Recent.has_since(self, bytes: [u8], since: Int) -> Bool {
  any sent in @history { sent.time >= since and sent.bytes == bytes }
}

// The packet is near a reception, and isn't noted as heard by its gateway.
pub spec fn Recent.may_match(self, number: Int, heard: Entry, since: Int, limit: Int) -> Bool {
  @history.get(number) is some(sent)
    and is_near(sent, heard.bytes.bytes(), since, limit)
    and not @packets.records(@packets.known.item(number), heard.gateway)
}

// What's been found is a match at its true distance, and no better one has been missed.
pub spec fn Recent.is_best(self, found: Nearest?, heard: Entry, since: Int, limit: Int) -> Bool {
  (if found is some(Nearest { number, distance }) {
    @may_match(number, heard, since, limit)
      and distance == differing_bits(heard.bytes.bytes(), @history[number].bytes)
  })
    and every number, sent in @history {
      if @may_match(number, heard, since, limit) {
        found is some(best)
          and is_as_good(
            best.distance,
            best.number,
            differing_bits(heard.bytes.bytes(), sent.bytes),
            number,
          )
      }
    }
}

pub data Nearest { number: Size, distance: Size }

pub fn Recent.new() -> Recent {
  claim result.history.size == 0 and result.latest() == start_of_time
  claim result.forgotten == nothing_forgotten

  packets = Packets { known: Ring.new(Known {}), hearings: Ring.new(Hearing {}) }
  Recent { packets, index: Index() }
}

// Returns the new packet's number. The caller must then note the gateways that heard it.
pub inline fn Recent.add(
  edit self,
  packet_number: Size,
  time: Time,
  take bytes: Packed,
  sketch: Sketch,
) -> Size {
  spec sent = Sent { number: packet_number, time, bytes: (old bytes).bytes() }
  proved require time >= @latest() and sketch.is_of(bytes.bytes())
  claim result == old @history.size and @history == old @history + [sent]
  claim @latest() == time and @forgotten == old @forgotten

  @history = proof_only(@history + [sent])
  number = @packets.known.push(Known { packet_number, time, bytes })
  @index.add(sketch, time, number)
  number
}

pub inline fn Recent.packet_number(self, number: Size) -> Size {
  claim @history.get(number) is some(sent) and result == sent.number

  @packets.known.at(number).packet_number
}

pub inline fn Recent.time(self, number: Size) -> Time { @packets.known.at(number).time }

pub inline fn Recent.is_empty(self) -> Bool { @packets.known.first == @packets.known.end }

pub inline fn Recent.was_heard_by(self, number: Size, gateway: Gateway) -> Bool {
  @packets.was_heard_by(@packets.known.at(number), gateway)
}

// Notes that one more gateway heard a packet.
pub inline fn Recent.add_copy(edit self, number: Size, gateway: Gateway) {
  claim @is_like(old self)

  @packets.add_hearing(number, gateway)
}

inline fn Packets.add_hearing(edit self, number: Size, gateway: Gateway) {
  claim @known.first == old @known.first and @known.end == old @known.end
  claim every other in @known.first..@known.end {
    @known.item(other).packet_number == (old @known).item(other).packet_number
      and @known.item(other).time == (old @known).item(other).time
      and @known.item(other).bytes == (old @known).item(other).bytes
  }

  edit known = @known.at(number)
  prove known == (old @known).item(number)
  known.last_hearing = @hearings.push(Hearing { gateway, previous: known.last_hearing })
  known.gateway_bits |= gateway_bit(gateway)
}

// Returns the number of the latest packet with just these bytes, from `since` up to `until`.
pub simd fn Recent.find(
  edit self,
  packet: Packed,
  sketch: Sketch,
  since: Time,
  until: Time,
) -> Size? {
  proved require since >= @forgotten and sketch.is_of(packet.bytes())
  claim @is_just_like(old self)
  claim if result is some(number) {
    @history.get(number) is some(sent) and is_same(sent, packet.bytes(), since, until)
  }

  claim every number, sent in @history {
    if is_same(sent, packet.bytes(), since, until) { result is some(latest) and number <= latest }
  }

  @index.search(proof_only(packet), sketch, 0, since, edit @found)
  proof words.only_equals_have_no_distance(packet.bytes(), packet.bytes())

  var latest = -1
  for done, number in @found {
    invariant latest < 0
      or (@history.get(latest) is some(sent) and is_same(sent, packet.bytes(), since, until))
    invariant every earlier in @found[..done] {
      if @history.get(earlier) is some(sent) and is_same(sent, packet.bytes(), since, until) {
        earlier <= latest
      }
    }

    if number < @packets.known.first { continue }
    known = @packets.known.at(number)
    prove known == @packets.known.item(number)
    if since <= known.time <= until and known.bytes == packet { latest = max(latest, number) }
  }

  Size.of(latest)
}

// The packet has these bytes, and is from `since` up to `until`.
pub spec fn is_same(sent: Sent, bytes: [u8], since: Int, until: Int) -> Bool {
  since <= sent.time <= until and sent.bytes == bytes
}

// Finds the packet within a window that a damaged reception is most like, or the latest of several.
// One that its gateway has already heard doesn't count. Its mark usually has the answer, since
// every packet within the mark radius has tried to mark it.
pub inline fn Recent.nearest_to(
  edit self,
  entry: Entry,
  limit: Size,
  mark_radius: u8,
  window: Int,
) -> Nearest? {
  proved require entry.time() - window >= @forgotten and mark_radius < unmarked
  proved require is_marked(entry, @history, mark_radius, window)
  claim @is_like(old self) and (old self).is_best(result, entry, entry.time() - window, limit)

  spec marker = closest(@history, entry.bytes.bytes(), entry.time() - window, mark_radius)
  if entry.distance == unmarked {
    if limit <= mark_radius { return none }
  } else if entry.distance > limit {
    return none
  } else if @packets.known.end - @packets.known.first <= u32.max_value() {
    // With no more packets than that, a mark's 32 bits tell them all apart.
    number = @packets.known.first + Int(entry.mark -% u32.wrap(@packets.known.first))
    prove number == marker

    if not @was_heard_by(number, entry.gateway) {
      return Nearest { number, distance: entry.distance }
    }
  }

  @search(entry, since: entry.time() - window, limit)
}

// Finds the same packet as `nearest_to`, without a mark.
pub simd fn Recent.search(edit self, heard: Entry, since: Time, max_distance: Size) -> Nearest? {
  proved require since >= @forgotten
  claim @is_like(old self) and (old self).is_best(result, heard, since, max_distance)

  var best = -1, least = max_distance
  @index.search(proof_only(heard.bytes), Sketch(heard.bytes), max_distance, since, edit @found)
  prove every number, sent in @history {
    not is_near(sent, heard.bytes.bytes(), since, max_distance) or @found.has(number)
  }

  for done, number in @found {
    invariant if best < 0 {
      least == max_distance
    } else {
      (old self).may_match(best, heard, since, max_distance)
        and least == differing_bits(heard.bytes.bytes(), @history[best].bytes)
    }

    invariant every earlier in @found[..done] {
      if (old self).may_match(earlier, heard, since, max_distance) {
        best >= 0
          and is_as_good(
            least,
            best,
            differing_bits(heard.bytes.bytes(), @history[earlier].bytes),
            earlier,
          )
      }
    }

    if number < @packets.known.first { continue }
    known = @packets.known.at(number)
    prove known == @packets.known.item(number) and remembers(known, @history[number])
    if known.time < since { continue }
    bits = distance_within(heard.bytes, known.bytes, least) else continue
    if bits == least and number < best { continue }
    if not @packets.was_heard_by(known, heard.gateway) { (best, least) = (number, bits) }
  }

  if best < 0 { none } else { Nearest { number: best, distance: least } }
}

// Packets are forgotten this many at a time.
const batch_size = 64

// Frees some of the room that's taken by packets from before this time.
pub fn Recent.forget_before(edit self, time: Int) {
  claim @history == old @history and @latest() == (old self).latest()
  claim @forgotten == max(old @forgotten, time)

  @forgotten = proof_only(max(@forgotten, time))
  while @packets.known.end - @packets.known.first > batch_size {
    decreases @packets.known.end - @packets.known.first

    last = @packets.known.first + batch_size - 1
    if @packets.known.at(last).time >= time { return }
    @forget_batch(time)
  }
}

inline fn Recent.forget_batch(edit self, time: Int) {
  proved require time <= @forgotten
    and @history.get(@packets.known.first + batch_size - 1) is some(last)
    and last.time < time
  claim @is_like(old self) and @packets.known.first > old @packets.known.first

  @packets.known.remove_before(@packets.known.first + batch_size)
  oldest = @packets.known.at(@packets.known.first)
  @packets.hearings.remove_before(@packets.first_hearing(oldest))
  @index.forget_before(time)
}

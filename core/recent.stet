// Remembers the packets that were just delivered, so that their other copies can be recognized.
import ./entry { Entry, Time, unmarked }
import ./index { Index }
import ./likeness { Sketch, distance_within }
import ./outcome { Gateway, hash }
import ./packed { Packed }
import ./ring { Ring }

type Known {
  time: Time = 0,
  bytes: Packed = packed.empty,

  // Each gateway that heard it sets one bit here, so their chain seldom has to be followed.
  gateway_bits: u64 = 0,
  last_hearing: Int = no_hearing,
}

// A link in the chain of the gateways that heard one packet.
type Hearing { gateway: Gateway = 0, previous: Int = no_hearing }

const no_hearing = -1

inline fn gateway_bit(gateway: Gateway) -> u64 { u64(1) << hash(gateway, 6) }

// The packets are in order of time, and their numbers are the ones that they're delivered with.
type Packets { known: Ring<Known>, hearings: Ring<Hearing> }

inline fn Packets.was_heard_by(self, known: Known, gateway: Gateway) -> Bool {
  known.gateway_bits & gateway_bit(gateway) != 0 and @chain_has(known.last_hearing, gateway)
}

fn Packets.chain_has(self, last: Int, gateway: Gateway) -> Bool {
  var number = last
  while number != no_hearing and @hearings.at(number).gateway != gateway {
    number = @hearings.at(number).previous
  }

  number != no_hearing
}

// Returns the number of the first hearing in a packet's chain.
fn Packets.first_hearing(self, known: Known) -> Size {
  var number = known.last_hearing
  while @hearings.at(number).previous != no_hearing { number = @hearings.at(number).previous }
  number
}

pub type Recent {
  packets: Packets,
  index: Index,

  // Scratch space for what a search turns up.
  found: List<Int> = [],
}

pub data Nearest { number: Size, distance: Size }

pub fn Recent.new() -> Recent {
  packets = Packets { known: Ring.new(Known {}), hearings: Ring.new(Hearing {}) }
  Recent { packets, index: Index() }
}

// Returns the new packet's number. The caller must then note the gateways that heard it.
pub inline fn Recent.add(edit self, time: Time, take bytes: Packed, sketch: Sketch) -> Size {
  number = @packets.known.push(Known { time, bytes })
  @index.add(sketch, time, number)
  number
}

pub inline fn Recent.was_heard_by(self, number: Size, gateway: Gateway) -> Bool {
  @packets.was_heard_by(@packets.known.at(number), gateway)
}

// Notes that one more gateway heard a packet.
pub inline fn Recent.add_copy(edit self, number: Size, gateway: Gateway) {
  edit known = @packets.known.at(number)
  known.last_hearing = @packets.hearings.push(Hearing { gateway, previous: known.last_hearing })
  known.gateway_bits |= gateway_bit(gateway)
}

// Returns the number of the packet with just these bytes, from `since` or later. There's at most
// one, since the same bytes aren't delivered twice within a window.
pub simd fn Recent.find(edit self, packet: Packed, sketch: Sketch, since: Time) -> Size? {
  @index.search(proof_only(packet), sketch, 0, since, edit @found)
  for number in @found {
    if number < @packets.known.first { continue }
    known = @packets.known.at(number)
    if known.time >= since and known.bytes == packet { return number }
  }

  none
}

// Finds the packet within a window that a damaged reception is most like, or the latest of several.
// One that its gateway has already heard doesn't count. Its mark usually has the answer, since
// every packet within the mark radius has tried to mark it.
pub inline fn Recent.nearest_to(
  edit self,
  entry: Entry,
  limit: Size,
  mark_radius: u8,
  window: Int,
) -> Nearest? {
  if entry.distance == unmarked {
    if limit <= mark_radius { return none }
  } else if entry.distance > limit {
    return none
  } else if @packets.known.end - @packets.known.first <= u32.max_value() {
    // With no more packets than that, a mark's 32 bits tell them all apart.
    number = @packets.known.first + Int(entry.mark -% u32.wrap(@packets.known.first))
    if not @was_heard_by(number, entry.gateway) {
      return Nearest { number, distance: entry.distance }
    }
  }

  @search(entry, since: entry.time() - window, limit)
}

simd fn Recent.search(edit self, heard: Entry, since: Time, max_distance: Size) -> Nearest? {
  var best = -1, least = max_distance
  @index.search(proof_only(heard.bytes), Sketch(heard.bytes), max_distance, since, edit @found)
  for number in @found {
    if number < @packets.known.first { continue }
    known = @packets.known.at(number)
    if known.time < since { continue }
    bits = distance_within(heard.bytes, known.bytes, least) else continue
    if bits == least and number < best { continue }
    if not @packets.was_heard_by(known, heard.gateway) { (best, least) = (number, bits) }
  }

  if best < 0 { none } else { Nearest { number: best, distance: least } }
}

// Packets are forgotten this many at a time.
const batch_size = 64

// Frees some of the room that's taken by packets from before this time.
pub fn Recent.forget_before(edit self, time: Int) {
  edit packets = @packets
  while packets.known.end - packets.known.first > batch_size {
    if packets.known.at(packets.known.first + batch_size - 1).time >= time { return }
    packets.known.remove_before(packets.known.first + batch_size)
    oldest = packets.known.at(packets.known.first)
    packets.hearings.remove_before(packets.first_hearing(oldest))
    @index.forget_before(time)
  }
}

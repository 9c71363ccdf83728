// What an entry's mark has to say, for it to stand in for a search. Only claims use this.
import ./entry { Entry, unmarked }
import ./likeness { are_within }
import ./outcome { Sent }
import ./words { differing_bits }

// The packet is from `since` or later, and within `limit` bits of these bytes.
pub spec fn is_near(sent: Sent, bytes: [u8], since: Int, limit: Int) -> Bool {
  sent.time >= since and are_within(bytes, sent.bytes, limit)
}

// The place of the closest packet that's near, or of the latest of several. It's -1 if none is.
pub spec fn closest(packets: [Sent], bytes: [u8], since: Int, limit: Int) -> Int {
  opaque

  claim -1 <= result < packets.size
  claim result < 0 or is_near(packets[result], bytes, since, limit)
  claim every place, sent in packets {
    if is_near(sent, bytes, since, limit) {
      result >= 0
        and is_as_good(
          differing_bits(bytes, packets[result].bytes),
          result,
          differing_bits(bytes, sent.bytes),
          place,
        )
    }
  }

  decreases packets.size

  last = packets.last() else return -1
  best = closest(packets[..packets.size - 1], bytes, since, limit)
  to_beat = if best < 0 { limit } else { differing_bits(bytes, packets[best].bytes) }
  if is_near(last, bytes, since, to_beat) { packets.size - 1 } else { best }
}

// A packet at some distance is no further than another, and no earlier if they tie.
pub spec fn is_as_good(distance: Int, place: Int, other_distance: Int, other_place: Int) -> Bool {
  distance < other_distance or (distance == other_distance and place >= other_place)
}

pub spec fn is_marked(entry: Entry, packets: [Sent], radius: Int, window: Int) -> Bool {
  has_mark(entry.mark, entry.distance, entry.bytes.bytes(), entry.time() - window, packets, radius)
}

pub spec fn has_mark(
  mark: u32,
  distance: u8,
  bytes: [u8],
  since: Int,
  packets: [Sent],
  radius: Int,
) -> Bool {
  opaque

  place = closest(packets, bytes, since, radius)
  if place < 0 { return distance == unmarked }
  mark == place % (1 << 32) and distance == differing_bits(bytes, packets[place].bytes)
}

// A new packet takes over an entry's mark if it's as close, and no more than a window earlier.
pub spec fn takes_mark(packet: [u8], until: Int, radius: Int, entry: Entry) -> Bool {
  entry.time() <= until
    and are_within(entry.bytes.bytes(), packet, min(Int(entry.distance), radius))
}

pub spec fn is_remarked(after: Entry, before: Entry, recent_place: Int, packet: [u8]) -> Bool {
  after == Entry { ..before, mark: after.mark, distance: after.distance }
    and after.mark == recent_place % (1 << 32)
    and after.distance == differing_bits(before.bytes.bytes(), packet)
}

pub proof fn marks_stay_true(
  after: Entry,
  before: Entry,
  packets: [Sent],
  sent: Sent,
  radius: Int,
  window: Int,
) {
  require radius < unmarked, is_marked(before, packets, radius, window)
  require if takes_mark(sent.bytes, sent.time + window, radius, before) {
    is_remarked(after, before, packets.size, sent.bytes)
  } else {
    after == before
  }

  claim is_marked(after, packets + [sent], radius, window)
}

// No packet that's within the radius is closer than the mark says.
pub proof fn mark_is_closest(entry: Entry, packets: [Sent], radius: Int, window: Int) {
  require is_marked(entry, packets, radius, window)
  claim every sent in packets {
    if is_near(sent, entry.bytes.bytes(), entry.time() - window, radius) {
      entry.distance <= differing_bits(entry.bytes.bytes(), sent.bytes)
    }
  }
}

// Puts receptions in order of time, whatever order the network brought them in.
import ./likeness { Sketch }
import ./outcome { Reception }

// Microseconds since 1970. A Moment's arithmetic clamps, and this has room for any Moment with a
// few windows on either side.
pub type Time = Int where -(1 << 62) <= it <= 1 << 62

pub const start_of_time: Time = -(1 << 62)
pub const end_of_time: Time = 1 << 62

// A reception, with what every search needs to know about it.
pub data Entry { reception: Reception, sketch: Sketch, is_intact: Bool }

pub inline fn Entry.time(self) -> Time { @reception.time.micros() }

// Ties go by gateway, so that the order in which gateways report doesn't change any outcome.
pub fn Entry.is_before(self, other: Entry) -> Bool {
  (@reception.time, @reception.gateway, @reception.id)
    < (other.reception.time, other.reception.gateway, other.reception.id)
}

pub type Queue {
  // Every reception from before this time has already arrived.
  pub readonly horizon: Time = start_of_time,

  // The entries from before the horizon, earliest first.
  pub readonly ready: Deque<Entry> = Deque(),
  later: Heap<Entry> = Heap(),
}

// How many of the entries are the reception with this id.
pub spec fn count_id(entries: [Entry], id: Int) -> Int {
  entries.count(entry => entry.reception.id == id)
}

pub spec fn Queue.holds(self, id: Int) -> Int {
  count_id(@ready.items(), id) + count_id(@later.items(), id)
}

pub fn Queue.new() -> Queue { Queue {} }

pub fn Queue.size(self) -> Int { @ready.size + @later.size }

pub fn Queue.add(edit self, take entry: Entry) {
  require entry.time() >= @horizon
  claim every id: Int {
    @holds(id) == (old self).holds(id) + Int(entry.reception.id == id)
  }

  @later.push(entry, (a, b) => a.is_before(b))
}

// The horizon never moves back.
pub fn Queue.advance(edit self, horizon: Time) {
  claim every id: Int { @holds(id) == (old self).holds(id) }

  @horizon = max(@horizon, horizon)
  while @later.peek() is some(next) and next.time() < @horizon {
    entry = @later.pop((a, b) => a.is_before(b)) else never
    @ready.push_back(entry)
  }
}

pub fn Queue.remove(edit self, index: Size) -> Entry {
  require index < @ready.size
  claim every id: Int {
    @holds(id) + Int(result.reception.id == id) == (old self).holds(id)
  }

  @ready.remove(index)
}

// Removes the ready entries at these indexes, and returns them in order of time.
pub fn Queue.remove_all(edit self, take indexes: List<Size>) -> List<Entry> {
  claim @ready.size <= old @ready.size
  claim every id: Int { @holds(id) + count_id(result, id) == (old self).holds(id) }

  indexes.sort()
  var entries = List<Entry>()
  for removed, index in indexes { entries.push(@remove(index - removed)) }

  entries
}

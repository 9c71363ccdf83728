// Puts receptions in order of time, whatever order the network brought them in.
import ./entry { Entry, Time, count_id, start_of_time }
import ./ring { Ring }

pub type Queue {
  // Every reception from before this time has already arrived, and has left the queue.
  pub readonly horizon: Time = start_of_time,
  later: Heap<Entry> = Heap(),
}

pub spec fn Queue.holds(self, id: Int) -> Int { count_id(@later.items(), id) }

pub fn Queue.new() -> Queue { Queue {} }

pub fn Queue.add(edit self, take entry: Entry) {
  require entry.time() >= @horizon, entry.stage is :waiting
  tested claim every id: Int {
    @holds(id) == (old self).holds(id) + Int(entry.reception.id == id)
  }

  @later.push(entry, (a, b) => a.is_before(b))
}

// Moves the entries from before the horizon to `ready`, earliest first. It never moves back.
pub fn Queue.advance(edit self, horizon: Time, edit ready: Ring<Entry>) {
  @horizon = max(@horizon, horizon)
  while @later.peek() is some(next) and next.time() < @horizon {
    number = ready.add()
    ready.at(number) = @later.pop((a, b) => a.is_before(b)) else never
  }
}

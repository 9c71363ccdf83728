part of timeline

spec fn is_in_order(entries: Ring<Entry>, horizon: Int) -> Bool {
  every later in entries.first..entries.end {
    entries.item(later).time() < horizon and every earlier in entries.first..later {
      entries.item(earlier).time() <= entries.item(later).time()
    }
  }
}

spec fn is_indexed(entry: Entry, place: Int, index: Index, intact: Index) -> Bool {
  item = Item { packet: entry.bytes, time: entry.time(), place }
  (entry.stage is :vacant or index.has(item)) and (entry.stage is not :intact or intact.has(item))
}

pub spec fn differ_only_at(after: Ring<Entry>, before: Ring<Entry>, place: Int) -> Bool {
  after.first == before.first
    and after.end == before.end
    and every other in after.first..after.end {
      other == place or after.item(other) == before.item(other)
    }
}

proof fn one_entry_changes(after: Ring<Entry>, before: Ring<Entry>, place: Int) {
  require before.first <= place < before.end, differ_only_at(after, before, place)
  claim every filter: Filter {
    count_held(after.items(), filter) - after.item(place).count(filter)
      == count_held(before.items(), filter) - before.item(place).count(filter)
  }

  prove after.items() == before.items().with_item_at(place - before.first, after.item(place))
}

proof fn vacant_entries_hold_nothing(entries: [Entry], count: Int, filter: Filter) {
  require 0 <= count <= entries.size, every at in 0..count { entries[at].stage is :vacant }
  claim count_held(entries[count..], filter) == count_held(entries, filter)
}

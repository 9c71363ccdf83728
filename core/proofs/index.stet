part of index

spec fn is_filled_in_order(used: u64) -> Bool { used & (used +% 1) == 0 }

proof fn next_lane_is_free(used: u64) {
  require is_filled_in_order(used), used != u64.max_value()

  spec more = (used <<% 1) | 1
  claim is_filled_in_order(more) by bits
  claim not has_bit(used, used.count_ones())
  claim every lane in 0..64 {
    has_bit(more, lane) == (has_bit(used, lane) or lane == used.count_ones())
  }

  count = (~used).trailing_zeros()
  prove count < 64 and used == ~(u64.max_value() <<% count) by bits
  low_lanes_are_counted(count)
}

proof fn low_lanes_are_counted(count: Int) {
  require 0 <= count < 64

  spec used = ~(u64.max_value() <<% count)
  claim used.count_ones() == count
  claim every lane in 0..64 { has_bit(used, lane) == (lane < count) } by bits
  claim every lane in 0..64 { has_bit((used <<% 1) | 1, lane) == (lane <= count) } by bits
}

spec fn Block.holds(self, lane: Int, word: u64) -> Bool {
  0 <= lane < block_size and every row in 0..8 { @rows[row][lane] == byte_of(word, row) }
}

// The bits in which a lane differs from the word, in its first `count` rows.
spec fn Block.distance_at(self, lane: Int, word: u64, count: Int) -> Int {
  decreases max(count, 0)

  if count <= 0 or count > 8 or lane < 0 or lane >= block_size { return 0 }
  @distance_at(lane, word, count - 1)
    + (@rows[count - 1][lane] ^ byte_of(word, count - 1)).count_ones()
}

// The same, in the first `count` rows of each half.
spec fn Block.merged_distance_at(self, lane: Int, word: u64, count: Int) -> Int {
  @distance_at(lane, word, count)
    + @distance_at(lane, word, count + 4)
    - @distance_at(lane, word, 4)
}

proof fn merging_adds_no_ones(first: u8, second: u8) {
  claim (first | second).count_ones() <= first.count_ones() + second.count_ones() by bits
}

proof fn lane_has_distance(block: Block, lane: Int, held: u64, word: u64) {
  require block.holds(lane, held)
  claim block.distance_at(lane, word, 8) == (word ^ held).count_ones()

  words.bytes_combine(word, held)
  words.ones_by_byte(word ^ held)
  prove every row in 0..8 {
    block.distance_at(lane, word, row + 1)
      == block.distance_at(lane, word, row) + byte_of(word ^ held, row).count_ones()
  }
}

// What a shelf keeps of an item.
spec data Record { word: u64, time: Int, place: Int }

spec fn record_of(item: Item) -> Record {
  Record { word: word_of(item.packet.bytes()), time: item.time, place: item.place }
}

spec fn Shelf.is_used(self, block: Int, lane: Int) -> Bool {
  0 <= block < min(@labels.size, @blocks.size) and has_bit(@labels[block].used, lane)
}

spec fn Shelf.uses(self, block: Int, lanes: u64) -> Bool {
  0 <= block < @labels.size
    and every lane in 0..64 { not has_bit(lanes, lane) or @is_used(block, lane) }
}

spec fn Shelf.place_at(self, block: Int, lane: Int) -> Int {
  if 0 <= block < min(@labels.size, @blocks.size) and 0 <= lane < block_size {
    @labels[block].first_place + @blocks[block].offsets[lane]
  } else {
    0
  }
}

spec fn Shelf.has_places_below(self, end: Int) -> Bool {
  every block in 0..@labels.size {
    every lane in 0..block_size { not @is_used(block, lane) or @place_at(block, lane) < end }
  }
}

spec fn Shelf.is_before(self, latest: Int, end: Int) -> Bool {
  @has_places_below(end) and every label in @labels { label.latest <= latest }
}

spec fn Shelf.has_at(self, block: Int, lane: Int, record: Record) -> Bool {
  @is_used(block, lane)
    and @blocks[block].holds(lane, record.word)
    and @labels[block].latest >= record.time
    and @place_at(block, lane) == record.place
}

spec fn Shelf.has(self, record: Record) -> Bool {
  opaque

  any block in 0..@labels.size {
    any lane in 0..block_size { @has_at(block, lane, record) }
  }
}

// It has all that the other shelf had, apart from what's older than a cutoff.
spec fn Shelf.keeps(self, before: Shelf, cutoff: Int?) -> Bool {
  every record: Record {
    if before.has(record) and record.time >= (cutoff else record.time) { @has(record) }
  }
}

// Each lane that was in use is as it was, once the stale blocks are gone.
proof fn blocks_are_kept(shelf: Shelf, before: Shelf, stale: Int, cutoff: Int?) {
  require 0 <= stale <= before.labels.size <= shelf.labels.size + stale
  require every block in 0..stale { cutoff is some(time) and before.labels[block].latest < time }
  require every block in stale..before.labels.size {
    shelf.labels[block - stale].latest >= before.labels[block].latest
      and every lane in 0..block_size {
        if before.is_used(block, lane) {
          shelf.is_used(block - stale, lane)
            and shelf.place_at(block - stale, lane) == before.place_at(block, lane)
            and every row in 0..8 {
              shelf.blocks[block - stale].rows[row][lane] == before.blocks[block].rows[row][lane]
            }
        }
      }
  }

  claim shelf.keeps(before, cutoff)

  prove every record: Record {
    if before.has(record) and record.time >= (cutoff else record.time) { shelf.has(record) }
  } by {
    prove every block in 0..before.labels.size {
      every lane in 0..block_size {
        if before.has_at(block, lane, record) { shelf.has(record) }
      }
    } by {
      prove shelf.has_at(block - stale, lane, record)
    }
  }
}

// Each lane of the block that a search has to turn up is among the hits.
spec fn Shelf.is_scanned(
  self,
  block: Int,
  word: u64,
  limit: Int,
  since: Int,
  hits: [Hits],
) -> Bool {
  every lane in 0..block_size {
    if @is_used(block, lane)
        and @labels[block].latest >= since
        and @blocks[block].distance_at(lane, word, 8) <= limit {
      any hit in hits { hit.block == block and has_bit(hit.lanes, lane) }
    }
  }
}

spec fn Shelf.are_listed(self, block: Int, lanes: u64, found: [Int]) -> Bool {
  every lane in 0..block_size {
    not has_bit(lanes, lane) or found.has(@place_at(block, lane))
  }
}

spec fn Shelf.is_listed(self, word: u64, limit: Int, since: Int, found: [Int]) -> Bool {
  opaque

  every record: Record {
    if @has(record) and record.time >= since and (word ^ record.word).count_ones() <= limit {
      found.has(record.place)
    }
  }
}

proof fn hits_are_listed(
  shelf: Shelf,
  word: u64,
  limit: Int,
  since: Int,
  hits: [Hits],
  found: [Int],
) {
  require every block in 0..shelf.blocks.size { shelf.is_scanned(block, word, limit, since, hits) }
  require every hit in hits { shelf.are_listed(hit.block, hit.lanes, found) }
  claim shelf.is_listed(word, limit, since, found)

  prove every record: Record {
    if shelf.has(record) and record.time >= since and (word ^ record.word).count_ones() <= limit {
      found.has(record.place)
    }
  } by {
    if range_list(0, shelf.labels.size)
          .first_where(block => any lane in 0..block_size { shelf.has_at(block, lane, record) })
        is some(block) {
      if range_list(0, block_size).first_where(lane => shelf.has_at(block, lane, record))
          is some(lane) {
        lane_has_distance(shelf.blocks[block], lane, record.word, word)
      }
    }
  }
}

proof fn item_is_listed(
  index: Index,
  sketch: Sketch,
  sought: Packed,
  limit: Int,
  since: Int,
  found: [Int],
  item: Item,
) {
  spec word_limit = min(limit, 64)

  require sketch.is_of(sought.bytes()),
    index.shelves[sketch.kind].is_listed(sketch.word, word_limit, since, found)
  require limit < sketch.margin
    or (index.shelves.get(sketch.kind ^ 1) is some(other)
      and other.is_listed(sketch.word, word_limit, since, found))
  require index.has(item),
    item.time >= since,
    are_within(sought.bytes(), item.packet.bytes(), limit)

  claim found.has(item.place)

  likeness.sketch_finds_close_packet(sketch, sought.bytes(), item.packet.bytes(), limit)
}

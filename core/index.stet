// Finds the packets that may be within some distance of another, by comparing 64 sketches at once.
import masks
import ./entry { Time, start_of_time }
import ./likeness { Sketch, are_within, kind_count, kind_of, word_of }
import ./packed { Packed }
import ./puzzle
import ./words

part proofs/index

const block_size = 64

type Block {
  // Row n has byte n of 64 sketches, so that each of them gets one lane of a vector.
  rows: [[u8; block_size]; 8],

  // How far each one's place is past the label's first.
  offsets: [u16; block_size],
}

// `used` has a bit for each lane that's in use, and `latest` is the time of the last one.
type Label { first_place: Size, used: u64, latest: Int }

// The sketches of one kind, in order of time.
type Shelf { blocks: List<Block> = [], labels: List<Label> = [] }
  claim @labels.size == @blocks.size
  claim every later, label in @labels {
    is_filled_in_order(label.used)
      and every earlier in 0..later { @labels[earlier].latest <= label.latest }
  }

// The lanes of one block that a search turned up.
type Hits { block: Size, lanes: u64 }

pub type Index {
  shelves: List<Shelf>,

  // Scratch space, with room for every block of any shelf.
  hits: List<Hits>,

  // The time of the last packet that was added, and the place after its own.
  pub readonly latest: ProofOnly<Int>,
  pub readonly end: ProofOnly<Int>,
}
  claim @shelves.size == kind_count
  claim every shelf in @shelves { shelf.is_before(@latest, @end) }

pub spec data Item { packet: Packed, time: Int, place: Int }

// A search that goes back to the item's time can find its packet, under its place.
pub spec fn Index.has(self, item: Item) -> Bool {
  opaque

  @shelves.get(kind_of(item.packet.bytes())) is some(shelf) and shelf.has(record_of(item))
}

pub fn Index.new() -> Index {
  claim result.latest == start_of_time and result.end == 0

  Index {
    shelves: List.filled(kind_count, Shelf {}),
    hits: [],
    latest: proof_only(start_of_time),
    end: proof_only(0),
  }
}

// The place is where the caller keeps the packet. Neither it nor the time may go backward.
pub inline fn Index.add(edit self, sketch: Sketch, time: Time, place: Size) {
  proved require time >= @latest and place >= @end
  claim @latest == time and @end == place + 1
  claim every packet: Packed {
    if sketch.is_of(packet.bytes()) { @has(Item { packet, time, place }) }
  }

  claim every item: Item {
    if (old self).has(item) { @has(item) }
  }

  edit shelf = @shelves[sketch.kind]
  if not shelf.has_room_for(place) {
    shelf.open_block(place, time)
    @hits.grow_to(shelf.blocks.size, Hits { block: 0, lanes: 0 })
  }

  shelf.add(sketch.word, time, place)
  (@latest, @end) = (proof_only(time), proof_only(place + 1))
}

inline fn Shelf.has_room_for(self, place: Size) -> Bool {
  label = @labels.last() else return false
  label.used != u64.max_value() and place - label.first_place <= u16.max_value()
}

fn Shelf.open_block(edit self, first_place: Size, time: Time) {
  proved require @is_before(time, first_place)
  claim @is_before(time, first_place) and @keeps(old self, none)

  @blocks.push(Block { rows: [[0; block_size]; 8], offsets: [0; block_size] })
  @labels.push(Label { first_place, used: 0, latest: time })
  proof blocks_are_kept(self, old self, 0, none)
}

inline fn Shelf.add(edit self, word: u64, time: Time, place: Size) {
  proved require @is_before(time, place)
  claim @is_before(time, place + 1)
    and @keeps(old self, none)
    and @has(Record { word, time, place })

  last = @labels.size - 1
  edit label = @labels[last]
  lane = label.used.count_ones()
  @blocks[last].put(lane, word, u16(place - label.first_place))
  proof next_lane_is_free(label.used)
  label.used = (label.used << 1) | 1
  label.latest = time
  proof blocks_are_kept(self, old self, 0, none)
  prove @has_at(last, lane, Record { word, time, place })
}

inline fn Block.put(edit self, lane: Size, word: u64, offset: u16) {
  require lane < block_size
  claim @holds(lane, word) and @offsets[lane] == offset
  claim every other in 0..block_size {
    other == lane
      or (@offsets[other] == (old @offsets)[other]
        and every row in 0..8 { @rows[row][other] == (old @rows)[row][other] })
  }

  for row in 0..8 { @rows[row][lane] = u8.wrap(word >> (8 * row)) }
  @offsets[lane] = offset
}

// Lists every packet from `since` or later that's within `limit` bits of the sketched one, in no
// set order. It also lists some that are further or earlier, even if they've been forgotten.
pub inline fn Index.search(
  edit self,
  sought: ProofOnly<Packed>,
  sketch: Sketch,
  limit: Size,
  since: Int,
  edit found: List<Int>,
) {
  proved require sketch.is_of(sought.bytes())
  claim every place in found { place < @end }
  claim every item: Item {
    if (old self).has(item)
        and item.time >= since
        and are_within(sought.bytes(), item.packet.bytes(), limit) {
      found.has(item.place)
    }
  }

  claim @latest == old @latest and @end == old @end
  claim every item: Item { @has(item) == (old self).has(item) }

  found.clear()
  var kind = sketch.kind
  loop {
    invariant kind == sketch.kind
      or (kind == sketch.kind ^ 1
        and @shelves[sketch.kind].is_listed(sketch.word, min(limit, 64), since, found))
    decreases Int(kind == sketch.kind)

    @shelves[kind].search(
      sketch.word,
      u8(min(limit, 64)),
      since,
      edit @hits,
      edit found,
      proof_only(@end),
    )

    if limit < sketch.margin or kind != sketch.kind { break }
    kind = sketch.other_kind()
  }

  prove every item: Item {
    if (old self).has(item)
        and item.time >= since
        and are_within(sought.bytes(), item.packet.bytes(), limit) {
      found.has(item.place)
    }
  } by {
    item_is_listed(old self, sketch, sought, limit, since, found, item)
  }
}

// Adds the places of the sketches that are within the limit, and of a few that aren't.
inline fn Shelf.search(
  self,
  word: u64,
  limit: u8,
  since: Int,
  edit hits: [Hits],
  edit found: List<Int>,
  end: ProofOnly<Int>,
) {
  proved require @has_places_below(end) and every place in found { place < end }
  claim every place in old found { found.has(place) }
  claim every place in found { place < end }
  claim @is_listed(word, limit, since, found)

  count = @scan(word, limit, since, edit hits)
  for Hits { block, lanes } in hits[..count] { @list_lanes(block, lanes, edit found, end) }

  proof hits_are_listed(self, word, limit, since, hits[..count], found)
}

inline fn Shelf.list_lanes(
  self,
  block: Size,
  lanes: u64,
  edit found: List<Int>,
  end: ProofOnly<Int>,
) {
  proved require @has_places_below(end)
    and @uses(block, lanes)
    and every place in found { place < end }
  claim every place in old found { found.has(place) }
  claim every place in found { place < end }
  claim @are_listed(block, lanes, found)

  first_place = @labels[block].first_place
  var left = lanes
  spec var done: Int = 0
  while left != 0 {
    invariant 0 <= done <= 64 and left == puzzle.bits_from(lanes, done)
    invariant every lane in 0..done {
      not has_bit(lanes, lane) or found.has(@place_at(block, lane))
    }

    decreases 64 - done

    proof puzzle.lowest_bit_is_next(lanes, done)
    lane = left.trailing_zeros()
    prove @place_at(block, lane) < end
    found.push(first_place + @blocks[block].offsets[lane])
    left &= left - 1
    spec done = lane + 1
  }
}

// Returns the number of hits that it wrote. They're stored and not tested, since a branch on each
// block would often be mispredicted.
inline fn Shelf.scan(self, word: u64, limit: u8, since: Int, edit hits: [Hits]) -> Size {
  require @labels.size == @blocks.size, @blocks.size <= hits.size
  claim result <= hits.size and every at in 0..result { @uses(hits[at].block, hits[at].lanes) }
  claim every block in 0..@blocks.size { @is_scanned(block, word, limit, since, hits[..result]) }

  var count = 0
  for block in reverse 0..@blocks.size {
    invariant every done in block..@blocks.size {
      @is_scanned(done, word, limit, since, hits[..count])
    }

    label = @labels[block]
    if label.latest < since { break }
    near = @blocks[block].lanes_within(word, limit)
    lanes = near & label.used
    spec before = hits[..count]
    hits[count] = Hits { block, lanes }
    count += Int(lanes != 0)
    prove hits[..count] == if lanes == 0 { before } else { before + [Hits { block, lanes }] }
    prove @is_scanned(block, word, limit, since, hits[..count])
  }

  count
}

// Up to this limit, few strangers pass even if two rows' differences are merged and counted once.
const max_merged_limit = 8

// Returns a bit for each sketch that's within the limit, and for a few that aren't.
inline fn Block.lanes_within(self, word: u64, limit: u8) -> u64 {
  claim every lane in 0..block_size { @distance_at(lane, word, 8) > limit or has_bit(result, lane) }

  key = word.le_bytes()
  var bits = [u8(0); block_size]
  if limit <= max_merged_limit {
    for row in 0..4 {
      invariant every lane in 0..block_size { bits[lane] <= @merged_distance_at(lane, word, row) }

      for lane in 0..block_size {
        merged = (@rows[row][lane] ^ key[row]) | (@rows[row + 4][lane] ^ key[row + 4])
        proof merging_adds_no_ones(@rows[row][lane] ^ key[row], @rows[row + 4][lane] ^ key[row + 4])
        bits[lane] += u8(merged.count_ones())
      }
    }
  } else {
    for row in 0..8 {
      invariant every lane in 0..block_size { bits[lane] == @distance_at(lane, word, row) }

      for lane in 0..block_size { bits[lane] += u8((@rows[row][lane] ^ key[row]).count_ones()) }
    }
  }

  masks.bitmask_x64(lane => bits[lane] <= limit)
}

// Frees some of the room that's taken by packets from before this time.
pub fn Index.forget_before(edit self, time: Int) {
  claim @latest == old @latest and @end == old @end
  claim every item: Item {
    if item.time >= time and (old self).has(item) { @has(item) }
  }

  for kind in 0..@shelves.size { @shelves[kind].forget_before(time) }
}

inline fn Shelf.forget_before(edit self, time: Int) {
  claim @keeps(old self, time)
  claim every latest: Int {
    every end: Int {
      if (old self).is_before(latest, end) { @is_before(latest, end) }
    }
  }

  // It waits until an eighth of a shelf can go, since the rest has to be moved.
  if @labels.is_empty() or @labels[@labels.size / 8].latest >= time { return }
  stale = @labels.partition_point(label => label.latest < time)
  @blocks.remove_range(0, stale)
  @labels.remove_range(0, stale)
  proof blocks_are_kept(self, old self, stale, time)
}

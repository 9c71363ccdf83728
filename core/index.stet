// Finds the packets that may be within some distance of another, by comparing 64 sketches at once.
import masks
import ./likeness { Kind, Sketch, kind_count }

const block_size = 64

type Block {
  // Row n has byte n of 64 sketches, so that each of them gets one lane of a vector.
  rows: [[u8; block_size]; 8],

  // How far each one's number is past the label's first.
  offsets: [u16; block_size],
}

// `used` has a bit for each lane that's in use, and `latest` is the time of the last one.
type Label { first_number: Size, used: u64, latest: Int }

// The sketches of one kind, in order of time.
type Shelf { blocks: List<Block> = [], labels: List<Label> = [] }

// The lanes of one block that a search turned up.
type Hits { block: Size, lanes: u64 }

pub type Index {
  shelves: List<Shelf>,

  // Scratch space, with room for every block of any shelf.
  hits: List<Hits>,
}

pub fn Index.new() -> Index {
  Index { shelves: List.filled(kind_count, Shelf {}), hits: [] }
}

// The number is the caller's name for the packet. Neither it nor the time may go backward.
pub inline fn Index.add(edit self, sketch: Sketch, time: Int, number: Size) {
  if not @shelves[sketch.kind].has_room_for(number) { @open_block(sketch.kind, number) }
  edit shelf = @shelves[sketch.kind]
  edit label = shelf.labels[shelf.labels.size - 1]
  edit block = shelf.blocks[shelf.labels.size - 1]
  lane = label.used.count_ones()
  for row in 0..8 { block.rows[row][lane] = u8.wrap(sketch.word >> (8 * row)) }
  block.offsets[lane] = u16(number - label.first_number)
  label.used = (label.used << 1) | 1
  label.latest = time
}

inline fn Shelf.has_room_for(self, number: Size) -> Bool {
  label = @labels.last() else return false
  label.used != u64.max_value() and number - label.first_number <= u16.max_value()
}

fn Index.open_block(edit self, kind: Kind, first_number: Size) {
  edit shelf = @shelves[kind]
  shelf.blocks.push(Block { rows: [[0; block_size]; 8], offsets: [0; block_size] })
  shelf.labels.push(Label { first_number, used: 0, latest: 0 })
  @hits.grow_to(shelf.blocks.size, Hits { block: 0, lanes: 0 })
}

// Visits every packet from `since` or later that's within `limit` bits of the sketched one, in no
// set order. It also visits some that are further or earlier, even if they've been forgotten.
pub inline fn Index.search(edit self, sketch: Sketch, limit: Size, since: Int, visit: fn(Size)) {
  var kind = sketch.kind
  loop {
    shelf = @shelves[kind]
    count = shelf.scan(sketch.word, u8(min(limit, 64)), since, edit @hits)
    for hits in @hits[..count] {
      first_number = shelf.labels[hits.block].first_number
      var lanes = hits.lanes
      while lanes != 0 {
        visit(first_number + shelf.blocks[hits.block].offsets[lanes.trailing_zeros()])
        lanes &= lanes - 1
      }
    }

    if limit < sketch.margin or kind != sketch.kind { break }
    kind = sketch.other_kind()
  }
}

// Returns the number of hits that it wrote. They're stored and not tested, since a branch on each
// block would often be mispredicted.
inline fn Shelf.scan(self, word: u64, limit: u8, since: Int, edit hits: [Hits]) -> Size {
  require @labels.size == @blocks.size, @blocks.size <= hits.size

  key = word.le_bytes()
  var count = 0
  for block in reverse 0..@blocks.size {
    label = @labels[block]
    if label.latest < since { break }
    lanes = @blocks[block].lanes_within(key, limit) & label.used
    hits[count] = Hits { block, lanes }
    count += Int(lanes != 0)
  }

  count
}

// Up to this limit, few strangers pass even if two rows' differences are merged and counted once.
const max_merged_limit = 8

// Returns a bit for each sketch that's within the limit, and for a few that aren't.
inline fn Block.lanes_within(self, key: [u8; 8], limit: u8) -> u64 {
  var bits = [u8(0); block_size]
  if limit <= max_merged_limit {
    for row in 0..4 {
      for lane in 0..block_size {
        merged = (@rows[row][lane] ^ key[row]) | (@rows[row + 4][lane] ^ key[row + 4])
        bits[lane] += u8(merged.count_ones())
      }
    }
  } else {
    for row in 0..8 {
      for lane in 0..block_size { bits[lane] += u8((@rows[row][lane] ^ key[row]).count_ones()) }
    }
  }

  masks.bitmask_x64(lane => bits[lane] <= limit)
}

// Frees some of the room that's taken by packets from before this time.
pub fn Index.forget_before(edit self, time: Int) {
  for edit shelf in @shelves {
    // It waits until an eighth of a shelf can go, since the rest has to be moved.
    if shelf.labels.is_empty() or shelf.labels[shelf.labels.size / 8].latest >= time { continue }
    stale = shelf.labels.partition_point(label => label.latest < time)
    shelf.blocks.remove_range(0, stale)
    shelf.labels.remove_range(0, stale)
  }
}

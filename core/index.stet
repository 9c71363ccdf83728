// Finds the packets that may be within some distance of another, by comparing 64 sketches at once.
import hint
import masks
import ./likeness { Sketch, kind_count }

const block_size = 64

// Row n has byte n of 64 sketches, so that each of them gets one lane of a vector.
type Block = [[u8; block_size]; 8]

// When a block's last sketch was added, and a bit for each lane that's in use.
type Label { latest: Int, used: u64 }

// The sketches of one kind, in order of time.
type Shelf { blocks: List<Block> = [], labels: List<Label> = [], numbers: List<Size> = [] }

// The lanes of one block that a search turned up.
type Hits { block: Size, lanes: u64 }

pub type Index {
  shelves: List<Shelf>,

  // Scratch space, with room for every block of any shelf.
  hits: List<Hits>,
}

pub fn Index.new() -> Index {
  Index { shelves: List.filled(kind_count, Shelf {}), hits: [] }
}

// The number is the caller's name for the packet. Times must not go backward.
pub inline fn Index.add(edit self, sketch: Sketch, time: Int, number: Size) {
  edit shelf = @shelves[sketch.kind]
  (block, lane) = (shelf.numbers.size / block_size, shelf.numbers.size % block_size)
  if lane == 0 {
    shelf.open_block()
    @hits.grow_to(shelf.blocks.size, Hits { block: 0, lanes: 0 })
  }

  edit rows = shelf.blocks[block]
  for row in 0..8 { rows[row][lane] = u8.wrap(sketch.word >> (8 * row)) }
  shelf.labels[block] = Label { latest: time, used: u64.max_value() >> (63 - lane) }
  shelf.numbers.push(number)
}

fn Shelf.open_block(edit self) {
  hint.no_inline()
  @blocks.push([[0; block_size]; 8])
  @labels.push(Label { latest: 0, used: 0 })
}

// Visits every packet from `since` or later that's within `limit` bits of the sketched one, in no
// set order. It also visits some that are further or earlier, even if they've been forgotten.
pub inline fn Index.search(edit self, sketch: Sketch, limit: Size, since: Int, visit: fn(Size)) {
  var kind = sketch.kind
  loop {
    shelf = @shelves[kind]
    count = shelf.scan(sketch.word, u8(min(limit, 64)), since, edit @hits)
    for hits in @hits[..count] {
      var lanes = hits.lanes
      while lanes != 0 {
        visit(shelf.numbers[hits.block * block_size + lanes.trailing_zeros()])
        lanes &= lanes - 1
      }
    }

    if limit < sketch.margin or kind != sketch.kind { break }
    kind = sketch.other_kind()
  }
}

// Returns the number of hits that it wrote. They're stored and not tested, since a branch on each
// block would often be mispredicted.
inline fn Shelf.scan(self, word: u64, limit: u8, since: Int, edit hits: [Hits]) -> Size {
  require @labels.size == @blocks.size, @blocks.size <= hits.size

  key = word.le_bytes()
  var count = 0
  for block in reverse 0..@blocks.size {
    label = @labels[block]
    if label.latest < since { break }

    var bits = [u8(0); block_size]
    for row in 0..8 {
      for lane in 0..block_size {
        bits[lane] += u8((@blocks[block][row][lane] ^ key[row]).count_ones())
      }
    }

    lanes = masks.bitmask_x64(lane => bits[lane] <= limit) & label.used
    hits[count] = Hits { block, lanes }
    count += Int(lanes != 0)
  }

  count
}

// Frees some of the room that's taken by packets from before this time.
pub fn Index.forget_before(edit self, time: Int) {
  for edit shelf in @shelves {
    // It waits until an eighth of a shelf can go, since the rest has to be moved.
    if shelf.labels.is_empty() or shelf.labels[shelf.labels.size / 8].latest >= time { continue }
    stale = shelf.labels.partition_point(label => label.latest < time)
    shelf.blocks.remove_range(0, stale)
    shelf.labels.remove_range(0, stale)
    shelf.numbers.remove_range(0, min(stale * block_size, shelf.numbers.size))
  }
}

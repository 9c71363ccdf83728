// Gaussian elimination over bits, for up to 32 equations in up to 32 unknowns.

pub const max_unknowns = 32

// Bit n of a unique solution says whether column n is chosen.
pub type Solutions = unique_choice(u32) | several | impossible

// Finds which of the columns xor together to give the target.
pub fn solve(columns: [u32], target: u32) -> Solutions {
  require columns.size <= max_unknowns

  // A row's low half is an xor of columns, and its high half records which ones. So one xor keeps
  // both up to date.
  var rows = [u64(0); max_unknowns]
  for index, column in columns { rows[index] = u64(column) | (u64(1) << (32 + index)) }

  var remainder = u64(target), has_free_unknown = false
  for index in 0..columns.size {
    row = rows[index]
    value = u32.wrap(row)
    if value == 0 {
      has_free_unknown = true
      continue
    }

    pivot = value.trailing_zeros()
    for later in index + 1..columns.size { rows[later] = eliminate(rows[later], row, pivot) }
    remainder = eliminate(remainder, row, pivot)
  }

  if u32.wrap(remainder) != 0 { return :impossible }
  if has_free_unknown { :several } else { :unique_choice(u32(remainder >> 32)) }
}

// Clears the pivot bit by adding the pivot's row. It uses a mask, since a branch on that bit would
// be mispredicted half of the time.
inline fn eliminate(row: u64, pivot_row: u64, pivot: Int) -> u64 {
  require 0 <= pivot < 32

  row ^ (pivot_row & (u64(0) -% ((row >> pivot) & 1)))
}

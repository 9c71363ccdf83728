// Gaussian elimination over bits, for up to 32 equations in up to 32 unknowns.

part proofs/elimination

pub const max_unknowns = 32

// Bit n of a unique solution says whether column n is chosen.
pub type Solutions = unique_choice(u32) | several | impossible

// Finds which of the columns xor together to give the target.
pub fn solve(columns: [u32], target: u32) -> Solutions {
  require columns.size <= max_unknowns

  // No solution is overlooked: there's none beside a unique one, and none if it's impossible.
  claim every choice: u32 {
    if is_solution(columns, target, choice) {
      result is :several or (result is :unique_choice(only) and only == choice)
    }
  }

  // And none is made up.
  claim if result is :unique_choice(only) { is_solution(columns, target, only) }
  claim if result is :several { has_two_solutions(columns, target) }

  // A row's low half is an xor of columns, and its high half records which ones. So one xor keeps
  // both up to date.
  var rows = [u64(0); max_unknowns]
  for index, column in columns { rows[index] = u64(column) | (u64(1) << (32 + index)) }

  proof starts_balanced(columns, target, rows[..columns.size])
  proof start_as_sums(columns, target, rows[..columns.size])

  var remainder = u64(target), has_free_unknown = false
  spec var free_row: u64 = 0
  for index in 0..columns.size {
    // No solution has been lost so far, and each row is still the xor that it says it is.
    invariant is_balanced(columns, target, rows[..columns.size], index, remainder, has_free_unknown)
    invariant are_sums(columns, rows[..columns.size], index) and is_sum(columns, remainder, target)
    invariant if has_free_unknown { cancels(columns, free_row) }

    row = rows[index]
    value = u32.wrap(row)
    if value == 0 {
      proof free_row_is_passed(
        columns,
        target,
        rows[..columns.size],
        index,
        remainder,
        has_free_unknown,
      )
      has_free_unknown = true
      spec free_row = row
      continue
    }

    pivot = value.trailing_zeros()
    spec before = rows
    for later in index + 1..columns.size { rows[later] = eliminate(rows[later], row, pivot) }

    proof stays_balanced(
      columns,
      target,
      before[..columns.size],
      rows[..columns.size],
      index,
      pivot,
      remainder,
      has_free_unknown,
    )
    proof stay_sums(columns, before[..columns.size], rows[..columns.size], index, pivot)
    proof stays_a_sum(columns, remainder, target, row, pivot)
    remainder = eliminate(remainder, row, pivot)
  }

  proof ends_solved(columns, target, rows[..columns.size], remainder, has_free_unknown)
  if u32.wrap(remainder) != 0 { return :impossible }
  proof if has_free_unknown { free_row_gives_another(columns, target, remainder, free_row) }
  if has_free_unknown { :several } else { :unique_choice(u32(remainder >> 32)) }
}

// Clears the pivot bit by adding the pivot's row. It uses a mask, since a branch on that bit would
// be mispredicted half of the time.
inline fn eliminate(row: u64, pivot_row: u64, pivot: Int) -> u64 {
  require 0 <= pivot < 32

  row ^ (pivot_row & (u64(0) -% ((row >> pivot) & 1)))
}

pub spec fn has_two_solutions(columns: [u32], target: u32) -> Bool {
  any first: u32 {
    any second: u32 {
      first != second
        and is_solution(columns, target, first)
        and is_solution(columns, target, second)
    }
  }
}

pub spec fn is_solution(columns: [u32], target: u32, choice: u32) -> Bool {
  columns.size <= 32
    and u64(choice) >> columns.size == 0
    and xor_columns(columns, choice, 0) == target
}

// The xor of the chosen columns, from an index on.
pub spec fn xor_columns(columns: [u32], choice: u32, from: Int) -> u32 {
  decreases max(columns.size - from, 0)

  if from < 0 or from >= columns.size { return 0 }
  xor_columns(columns, choice, from + 1) ^ if is_chosen(choice, from) { columns[from] } else { 0 }
}

pub spec fn is_chosen(choice: u32, index: Int) -> Bool {
  0 <= index < 32 and (choice >> index) & 1 == 1
}

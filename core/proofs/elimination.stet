part of elimination

spec fn first_row(column: u32, index: Int) -> u64 {
  if 0 <= index < 32 { u64(column) | (u64(1) << (32 + index)) } else { 0 }
}

spec fn xor_rows(rows: [u64], choice: u32, from: Int) -> u64 {
  decreases max(rows.size - from, 0)

  if from < 0 or from >= rows.size { return 0 }
  xor_rows(rows, choice, from + 1) ^ if is_chosen(choice, from) { rows[from] } else { 0 }
}

// Once a row has been passed over, only the low halves are known to agree.
spec fn balances(total: u64, remainder: u64, choice: u32, has_free_unknown: Bool) -> Bool {
  (total ^ remainder) & 0xffff_ffff == 0
    and (has_free_unknown or (total ^ remainder) >> 32 == u64(choice))
}

// The rows that are left, as chosen by any solution, add up to the remainder and that solution. So
// when no rows are left, the remainder's high half is the solution.
spec fn is_balanced(
  columns: [u32],
  target: u32,
  rows: [u64],
  from: Int,
  remainder: u64,
  has_free_unknown: Bool,
) -> Bool {
  every choice: u32 {
    if is_solution(columns, target, choice) {
      balances(xor_rows(rows, choice, from), remainder, choice, has_free_unknown)
    }
  }
}

proof fn starts_balanced(columns: [u32], target: u32, rows: [u64]) {
  require columns.size <= 32, rows.size == columns.size
  require every index, row in rows { row == first_row(columns[index], index) }
  claim is_balanced(columns, target, rows, 0, u64(target), false)

  prove every choice: u32 {
    if is_solution(columns, target, choice) {
      xor_rows(rows, choice, 0) == u64(target) ^ (u64(choice) << 32)
    }
  } by {
    first_rows_add_up(columns, rows, choice, 0)
  }
}

proof fn stays_balanced(
  columns: [u32],
  target: u32,
  before: [u64],
  after: [u64],
  index: Int,
  pivot: Int,
  remainder: u64,
  has_free_unknown: Bool,
) {
  require 0 <= index < before.size, after.size == before.size
  require 0 <= pivot < 32, (before[index] >> pivot) & 1 == 1
  require every later in index + 1..before.size {
    after[later] == eliminate(before[later], before[index], pivot)
  }

  require is_balanced(columns, target, before, index, remainder, has_free_unknown)
  claim is_balanced(
    columns,
    target,
    after,
    index + 1,
    eliminate(remainder, before[index], pivot),
    has_free_unknown,
  )

  row = before[index]
  next = eliminate(remainder, row, pivot)
  prove every choice: u32 {
    if is_solution(columns, target, choice) {
      balances(xor_rows(after, choice, index + 1), next, choice, has_free_unknown)
    }
  } by {
    elimination_is_linear(before, after, choice, index + 1, row, pivot)
    rest = xor_rows(before, choice, index + 1)
    step_keeps_balance(
      rest,
      row,
      pivot,
      is_chosen(choice, index),
      remainder,
      choice,
      has_free_unknown,
    )
  }
}

proof fn first_rows_add_up(columns: [u32], rows: [u64], choice: u32, from: Int) {
  require 0 <= from <= columns.size <= 32, rows.size == columns.size
  require every index, row in rows { row == first_row(columns[index], index) }
  claim if u64(choice) >> columns.size == 0 {
    xor_rows(rows, choice, from)
      == u64(xor_columns(columns, choice, from)) ^ (((u64(choice) >> from) <<% from) <<% 32)
  }

  decreases columns.size - from

  if from < columns.size {
    first_rows_add_up(columns, rows, choice, from + 1)
    first_row_adds_up(xor_columns(columns, choice, from + 1), columns[from], choice, from)
  }
}

proof fn first_row_adds_up(rest: u32, column: u32, choice: u32, index: Int) {
  require 0 <= index < 32
  claim (u64(rest) ^ (((u64(choice) >> (index + 1)) <<% (index + 1)) <<% 32))
      ^ (if is_chosen(choice, index) { first_row(column, index) } else { 0 })
    == u64(rest ^ if is_chosen(choice, index) { column } else { 0 })
      ^ (((u64(choice) >> index) <<% index) <<% 32) by bits
}

proof fn elimination_is_linear(
  before: [u64],
  after: [u64],
  choice: u32,
  from: Int,
  row: u64,
  pivot: Int,
) {
  require 0 <= pivot < 32, 0 <= from <= before.size, after.size == before.size
  require every index in from..before.size { after[index] == eliminate(before[index], row, pivot) }
  claim xor_rows(after, choice, from) == eliminate(xor_rows(before, choice, from), row, pivot)
  decreases before.size - from

  if from < before.size {
    elimination_is_linear(before, after, choice, from + 1, row, pivot)
    eliminate_splits(xor_rows(before, choice, from + 1), before[from], row, pivot)
  }
}

proof fn eliminate_splits(first: u64, second: u64, row: u64, pivot: Int) {
  require 0 <= pivot < 32
  claim eliminate(first ^ second, row, pivot)
    == eliminate(first, row, pivot) ^ eliminate(second, row, pivot) by bits
}

proof fn step_keeps_balance(
  rest: u64,
  row: u64,
  pivot: Int,
  is_used: Bool,
  remainder: u64,
  choice: u32,
  has_free_unknown: Bool,
) {
  require 0 <= pivot < 32, (row >> pivot) & 1 == 1
  claim if balances(rest ^ if is_used { row } else { 0 }, remainder, choice, has_free_unknown) {
    balances(
      eliminate(rest, row, pivot),
      eliminate(remainder, row, pivot),
      choice,
      has_free_unknown,
    )
  } by bits
}

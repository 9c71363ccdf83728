part of elimination

spec fn first_row(column: u32, index: Int) -> u64 {
  if 0 <= index < 32 { u64(column) | (u64(1) << (32 + index)) } else { 0 }
}

spec fn xor_rows(rows: [u64], choice: u32, from: Int) -> u64 {
  decreases max(rows.size - from, 0)

  if from < 0 or from >= rows.size { return 0 }
  xor_rows(rows, choice, from + 1) ^ if is_chosen(choice, from) { rows[from] } else { 0 }
}

// Once a row has been passed over, only the low halves are known to agree.
spec fn balances(total: u64, remainder: u64, choice: u32, has_free_unknown: Bool) -> Bool {
  (total ^ remainder) & 0xffff_ffff == 0
    and (has_free_unknown or (total ^ remainder) >> 32 == u64(choice))
}

// The rows that are left, as chosen by any solution, add up to the remainder and that solution. So
// when no rows are left, the remainder's high half is the solution.
spec fn is_balanced(
  columns: [u32],
  target: u32,
  rows: [u64],
  from: Int,
  remainder: u64,
  has_free_unknown: Bool,
) -> Bool {
  every choice: u32 {
    if is_solution(columns, target, choice) {
      balances(xor_rows(rows, choice, from), remainder, choice, has_free_unknown)
    }
  }
}

proof fn starts_balanced(columns: [u32], target: u32, rows: [u64]) {
  require columns.size <= 32, rows.size == columns.size
  require every index, row in rows { row == first_row(columns[index], index) }
  claim is_balanced(columns, target, rows, 0, u64(target), false)

  prove every choice: u32 {
    if is_solution(columns, target, choice) {
      xor_rows(rows, choice, 0) == u64(target) ^ (u64(choice) << 32)
    }
  } by {
    first_rows_add_up(columns, rows, choice, 0)
  }
}

proof fn stays_balanced(
  columns: [u32],
  target: u32,
  before: [u64],
  after: [u64],
  index: Int,
  pivot: Int,
  remainder: u64,
  has_free_unknown: Bool,
) {
  require 0 <= index < before.size, after.size == before.size
  require 0 <= pivot < 32, (before[index] >> pivot) & 1 == 1
  require every later in index + 1..before.size {
    after[later] == eliminate(before[later], before[index], pivot)
  }

  require is_balanced(columns, target, before, index, remainder, has_free_unknown)
  claim is_balanced(
    columns,
    target,
    after,
    index + 1,
    eliminate(remainder, before[index], pivot),
    has_free_unknown,
  )

  row = before[index]
  next = eliminate(remainder, row, pivot)
  prove every choice: u32 {
    if is_solution(columns, target, choice) {
      balances(xor_rows(after, choice, index + 1), next, choice, has_free_unknown)
    }
  } by {
    elimination_is_linear(before, after, choice, index + 1, row, pivot)
    rest = xor_rows(before, choice, index + 1)
    step_keeps_balance(
      rest,
      row,
      pivot,
      is_chosen(choice, index),
      remainder,
      choice,
      has_free_unknown,
    )
  }
}

proof fn free_row_is_passed(
  columns: [u32],
  target: u32,
  rows: [u64],
  index: Int,
  remainder: u64,
  has_free_unknown: Bool,
) {
  require 0 <= index < rows.size, u32.wrap(rows[index]) == 0
  require is_balanced(columns, target, rows, index, remainder, has_free_unknown)
  claim is_balanced(columns, target, rows, index + 1, remainder, true)

  prove every choice: u32 {
    if is_solution(columns, target, choice) {
      balances(xor_rows(rows, choice, index + 1), remainder, choice, true)
    }
  } by {
    prove balances(xor_rows(rows, choice, index), remainder, choice, true)
  }
}

proof fn ends_solved(
  columns: [u32],
  target: u32,
  rows: [u64],
  remainder: u64,
  has_free_unknown: Bool,
) {
  require is_balanced(columns, target, rows, rows.size, remainder, has_free_unknown),
    is_sum(columns, remainder, target)
  claim every choice: u32 {
    if is_solution(columns, target, choice) {
      u32.wrap(remainder) == 0 and (has_free_unknown or choice == choice_in(remainder))
    }
  }

  claim if u32.wrap(remainder) == 0 { is_solution(columns, target, choice_in(remainder)) }
}

proof fn equal_if_xor_is_zero(first: u32, second: u32) {
  claim (first ^ second == 0) == (first == second) by bits
}

proof fn first_rows_add_up(columns: [u32], rows: [u64], choice: u32, from: Int) {
  require 0 <= from <= columns.size <= 32, rows.size == columns.size
  require every index, row in rows { row == first_row(columns[index], index) }
  claim if u64(choice) >> columns.size == 0 {
    xor_rows(rows, choice, from)
      == u64(xor_columns(columns, choice, from)) ^ (((u64(choice) >> from) <<% from) <<% 32)
  }

  decreases columns.size - from

  if from < columns.size {
    first_rows_add_up(columns, rows, choice, from + 1)
    first_row_adds_up(xor_columns(columns, choice, from + 1), columns[from], choice, from)
  }
}

proof fn first_row_adds_up(rest: u32, column: u32, choice: u32, index: Int) {
  require 0 <= index < 32
  claim (u64(rest) ^ (((u64(choice) >> (index + 1)) <<% (index + 1)) <<% 32))
      ^ (if is_chosen(choice, index) { first_row(column, index) } else { 0 })
    == u64(rest ^ if is_chosen(choice, index) { column } else { 0 })
      ^ (((u64(choice) >> index) <<% index) <<% 32) by bits
}

proof fn elimination_is_linear(
  before: [u64],
  after: [u64],
  choice: u32,
  from: Int,
  row: u64,
  pivot: Int,
) {
  require 0 <= pivot < 32, 0 <= from <= before.size, after.size == before.size
  require every index in from..before.size { after[index] == eliminate(before[index], row, pivot) }
  claim xor_rows(after, choice, from) == eliminate(xor_rows(before, choice, from), row, pivot)
  decreases before.size - from

  if from < before.size {
    elimination_is_linear(before, after, choice, from + 1, row, pivot)
    eliminate_splits(xor_rows(before, choice, from + 1), before[from], row, pivot)
  }
}

proof fn eliminate_splits(first: u64, second: u64, row: u64, pivot: Int) {
  require 0 <= pivot < 32
  claim eliminate(first ^ second, row, pivot)
    == eliminate(first, row, pivot) ^ eliminate(second, row, pivot) by bits
}

proof fn step_keeps_balance(
  rest: u64,
  row: u64,
  pivot: Int,
  is_used: Bool,
  remainder: u64,
  choice: u32,
  has_free_unknown: Bool,
) {
  require 0 <= pivot < 32, (row >> pivot) & 1 == 1
  claim if balances(rest ^ if is_used { row } else { 0 }, remainder, choice, has_free_unknown) {
    balances(
      eliminate(rest, row, pivot),
      eliminate(remainder, row, pivot),
      choice,
      has_free_unknown,
    )
  } by bits
}

spec fn choice_in(row: u64) -> u32 { u32.wrap(row >> 32) }

// The row's low half is `start`, xored with the columns that its high half chooses.
spec fn is_sum(columns: [u32], row: u64, start: u32) -> Bool {
  opaque

  columns.size <= 32
    and u64(choice_in(row)) >> columns.size == 0
    and u32.wrap(row) == start ^ xor_columns(columns, choice_in(row), 0)
}

// The last column that a row chooses is its own, so no row chooses nothing.
spec fn are_sums(columns: [u32], rows: [u64], from: Int) -> Bool {
  every index in max(from, 0)..min(rows.size, 32) {
    is_sum(columns, rows[index], 0) and choice_in(rows[index]) >> index == 1
  }
}

spec fn cancels(columns: [u32], row: u64) -> Bool {
  is_sum(columns, row, 0) and u32.wrap(row) == 0 and choice_in(row) != 0
}

proof fn choices_add_up(columns: [u32], first: u32, second: u32, from: Int) {
  claim xor_columns(columns, first ^ second, from)
    == xor_columns(columns, first, from) ^ xor_columns(columns, second, from)
  decreases max(columns.size - from, 0)

  if 0 <= from < columns.size {
    choices_add_up(columns, first, second, from + 1)
    prove is_chosen(first ^ second, from) == (is_chosen(first, from) != is_chosen(second, from))
    terms_add_up(
      xor_columns(columns, first, from + 1),
      xor_columns(columns, second, from + 1),
      columns[from],
    )
  }
}

proof fn terms_add_up(first: u32, second: u32, column: u32) {
  claim (first ^ column) ^ second == (first ^ second) ^ column by bits
  claim first ^ (second ^ column) == (first ^ second) ^ column by bits
  claim (first ^ column) ^ (second ^ column) == first ^ second by bits
}

proof fn one_column_is_chosen(columns: [u32], index: Int, from: Int) {
  require 0 <= index < columns.size <= 32, from >= 0
  claim xor_columns(columns, u32(1) << index, from)
    == if from <= index { columns[index] } else { 0 }
  decreases max(columns.size - from, 0)

  if from < columns.size {
    one_column_is_chosen(columns, index, from + 1)
    prove is_chosen(u32(1) << index, from) == (from == index)
  }
}

proof fn start_as_sums(columns: [u32], target: u32, rows: [u64]) {
  require columns.size <= 32, rows.size == columns.size
  require every index, row in rows { row == first_row(columns[index], index) }
  claim are_sums(columns, rows, 0) and is_sum(columns, u64(target), target)

  choices_add_up(columns, 0, 0, 0)
  prove every index, row in rows { is_sum(columns, row, 0) and choice_in(row) >> index == 1 } by {
    one_column_is_chosen(columns, index, 0)
  }
}

proof fn halves_add_up(first: u64, second: u64, count: Int) {
  require 0 <= count <= 32
  claim choice_in(first ^ second) == choice_in(first) ^ choice_in(second) by bits
  claim u32.wrap(first ^ second) == u32.wrap(first) ^ u32.wrap(second) by bits
  claim u64(choice_in(first ^ second)) >> count
    == (u64(choice_in(first)) >> count) ^ (u64(choice_in(second)) >> count) by bits
}

proof fn sums_add_up(columns: [u32], first: u64, start: u32, second: u64) {
  require is_sum(columns, first, start), is_sum(columns, second, 0)
  claim is_sum(columns, first ^ second, start)

  halves_add_up(first, second, columns.size)
  choices_add_up(columns, choice_in(first), choice_in(second), 0)
  terms_add_up(
    start,
    xor_columns(columns, choice_in(first), 0),
    xor_columns(columns, choice_in(second), 0),
  )
}

proof fn stays_a_sum(columns: [u32], row: u64, start: u32, pivot_row: u64, pivot: Int) {
  require 0 <= pivot < 32, is_sum(columns, row, start), is_sum(columns, pivot_row, 0)
  claim is_sum(columns, eliminate(row, pivot_row, pivot), start)

  prove eliminate(row, pivot_row, pivot) == row
    or eliminate(row, pivot_row, pivot) == row ^ pivot_row by bits

  sums_add_up(columns, row, start, pivot_row)
}

proof fn last_choice_stays(row: u64, later: Int, pivot_row: u64, index: Int, pivot: Int) {
  require 0 <= index < later < 32, 0 <= pivot < 32
  claim if choice_in(row) >> later == 1 and choice_in(pivot_row) >> index == 1 {
    choice_in(eliminate(row, pivot_row, pivot)) >> later == 1
  } by bits
}

proof fn stay_sums(columns: [u32], before: [u64], after: [u64], index: Int, pivot: Int) {
  require 0 <= index < before.size <= 32, after.size == before.size, 0 <= pivot < 32
  require every later in index + 1..before.size {
    after[later] == eliminate(before[later], before[index], pivot)
  }

  require are_sums(columns, before, index)
  claim are_sums(columns, after, index + 1)

  prove every later in index + 1..after.size {
    is_sum(columns, after[later], 0) and choice_in(after[later]) >> later == 1
  } by {
    stays_a_sum(columns, before[later], 0, before[index], pivot)
    last_choice_stays(before[later], later, before[index], index, pivot)
  }
}

proof fn free_row_gives_another(columns: [u32], target: u32, remainder: u64, free_row: u64) {
  require is_sum(columns, remainder, target), u32.wrap(remainder) == 0, cancels(columns, free_row)
  claim has_two_solutions(columns, target)

  sums_add_up(columns, remainder, target, free_row)
  halves_add_up(remainder, free_row, 0)
  equal_if_xor_is_zero(target, xor_columns(columns, choice_in(remainder), 0))
  equal_if_xor_is_zero(target, xor_columns(columns, choice_in(remainder ^ free_row), 0))
}

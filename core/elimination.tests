fn xor_of(columns: [u32], choice: u32) -> u32 {
  var total = u32(0)
  for index, column in columns {
    if (choice >> index) & 1 == 1 { total ^= column }
  }

  total
}

fn try_every_choice(columns: [u32], target: u32) -> Solutions {
  var found = List<u32>()
  for choice in 0..1 << columns.size {
    if xor_of(columns, u32(choice)) == target { found.push(u32(choice)) }
  }

  match found {
    [] => :impossible
    [only] => :unique_choice(only)
    else => :several
  }
}

test "every system of three equations in up to four unknowns" {
  for count in 0..=4 {
    for digits in 0..1 << (3 * count) {
      columns = List.filled_by(count, index => u32((digits >> (3 * index)) % 8))
      for target in 0..8 {
        expect solve(columns, u32(target)) == try_every_choice(columns, u32(target))
      }
    }
  }
}

test "wide columns agree with trying every choice" (drawn: List<u32>, choice: u32, noise: u32) {
  columns = drawn.first_items(8)
  target = xor_of(columns, choice) ^ each(u32(0), noise)
  expect solve(columns, target) == try_every_choice(columns, target)
}

test "all 32 unknowns can be solved for" (choice: u32) {
  columns = List.filled_by(max_unknowns, index => u32.max_value() >> index)
  expect solve(columns, xor_of(columns, choice)) == :unique_choice(choice)
}

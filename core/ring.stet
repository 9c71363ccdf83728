// A queue whose items are numbered from 0 as they're added, and keep their numbers. It grows in
// small steps.

pub type Ring<T: Owned + Copy> {
  // The numbers in use are `first..end`.
  pub readonly first: Size,
  pub readonly end: Size,

  // The number that belongs in slot 0. The later ones wrap around from the last slot.
  base: Size,
  slots: List<T>,
  blank: T,
}
  claim @base <= @first <= @end <= @first + @slots.size
  claim @first - @base < max(@slots.size, 1)

// The item with this number, if that's in use.
pub spec fn Ring.item(self, number: Int) -> T {
  opaque

  offset = number - @base
  @slots.get(if offset < @slots.size { offset } else { offset - @slots.size }) else @blank
}

pub spec fn Ring.items(self) -> [T] {
  opaque

  claim result.size == @end - @first
  claim every at in 0..result.size { identical(result[at], @item(@first + at)) }

  range_list(@first, @end).map(number => @item(number))
}

pub fn Ring.new(take blank: T) -> Ring<T> {
  claim result.first == 0 and result.end == 0

  Ring { first: 0, end: 0, base: 0, slots: [], blank }
}

// If the offset is within the slots, the subtraction wraps and the offset is the smaller.
inline fn Ring.slot_of(self, number: Size) -> Int {
  claim if @first <= number < @end {
    result == number - @base - if number - @base < @slots.size { 0 } else { @slots.size }
  }

  offset = u64.wrap(number - @base)
  Int.wrap(min(offset, offset -% u64(@slots.size)))
}

pub inline fn Ring.at(self, number: Size) -> edit T {
  require @first <= number < @end

  @slots[@slot_of(number)]
}

pub inline fn Ring.prefetch(self, number: Size) { @slots.prefetch(@slot_of(number)) }

// Returns the item's number.
pub inline fn Ring.push(edit self, take item: T) -> ignorable Size {
  claim result == old @end and @end == result + 1 and @first == old @first
  claim identical(@item(result), item)
  claim every other in @first..result { identical(@item(other), (old self).item(other)) }
  claim identical(@items(), (old self).items() + [item])

  if @end - @first == @slots.size { @grow() }
  number = @end
  @end += 1
  @at(number) = item
  number
}

pub inline fn Ring.remove_before(edit self, number: Size) {
  require @first <= number <= @end
  claim @first == number and @end == old @end
  claim every other in @first..@end { identical(@item(other), (old self).item(other)) }
  claim identical(@items(), (old self).items()[number - old @first..])

  @first = number
  if @first - @base >= @slots.size { @base += @slots.size }
}

fn Ring.grow(edit self) {
  claim @first == old @first and @end == old @end and @slots.size > old @slots.size
  claim every number in @first..@end { identical(@item(number), (old self).item(number)) }

  @slots.rotate_left(@first - @base)
  @base = @first

  // Room that's never touched costs no memory, but each small block that it outgrows does.
  if @slots.size >= 64 { @slots.reserve(max(8192 - @slots.size, 0)) }
  @slots.grow_by(@slots.size / 16 + 4, @blank)
}

// A queue whose items are numbered from 0 as they're added, and keep their numbers. It grows in
// small steps.

pub type Ring<T: Owned + Copy> {
  // The numbers in use are `first..end`.
  pub readonly first: Size,
  pub readonly end: Size,

  // The number that belongs in slot 0. The later ones wrap around from the last slot.
  base: Size,
  slots: List<T>,
  blank: T,
}

pub fn Ring.new(take blank: T) -> Ring<T> { Ring { first: 0, end: 0, base: 0, slots: [], blank } }

// If the offset is within the slots, the subtraction wraps and the offset is the smaller.
inline fn Ring.slot_of(self, number: Size) -> Int {
  offset = u64.wrap(number - @base)
  Int.wrap(min(offset, offset -% u64(@slots.size)))
}

pub inline fn Ring.at(self, number: Size) -> edit T {
  require @first <= number < @end

  @slots[@slot_of(number)]
}

pub inline fn Ring.prefetch(self, number: Size) { @slots.prefetch(@slot_of(number)) }

// Returns the item's number.
pub inline fn Ring.push(edit self, take item: T) -> ignorable Size {
  if @end - @first == @slots.size { @grow() }
  number = @end
  @end += 1
  @at(number) = item
  number
}

pub inline fn Ring.remove_before(edit self, number: Size) {
  require @first <= number <= @end

  @first = number
  if @first - @base >= @slots.size { @base += @slots.size }
}

pub spec fn Ring.items(self) -> List<T> {
  twice = @slots + @slots
  copy (twice.slice(@first - @base, @end - @base) else twice[..0])
}

fn Ring.grow(edit self) {
  @slots.rotate_left(@first - @base)
  @base = @first

  // Room that's never touched costs no memory, but each small block that it outgrows does.
  if @slots.size >= 64 { @slots.reserve(max(8192 - @slots.size, 0)) }
  @slots.grow_by(@slots.size / 16 + 4, @blank)
}

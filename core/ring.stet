// A queue in which each item keeps its *place*, which is how many were added before it. It grows in
// small steps.

pub type Ring<T: Owned + Copy> {
  // The places in use are `first..end`.
  pub readonly first: Size,
  pub readonly end: Size,

  // The place that belongs in slot 0. The later ones wrap around from the last slot.
  base: Size,
  slots: List<T>,
  blank: T,
}
  claim @base <= @first <= @end <= @first + @slots.size
  claim @first - @base < max(@slots.size, 1)

// The item with this place, if that's in use.
pub spec fn Ring.item(self, place: Int) -> T {
  opaque

  offset = place - @base
  @slots.get(if offset < @slots.size { offset } else { offset - @slots.size }) else @blank
}

pub spec fn Ring.items(self) -> [T] {
  opaque

  claim result.size == @end - @first
  claim every at in 0..result.size { identical(result[at], @item(@first + at)) }

  range_list(@first, @end).map(place => @item(place))
}

pub fn Ring.new(take blank: T) -> Ring<T> {
  claim result.first == 0 and result.end == 0

  Ring { first: 0, end: 0, base: 0, slots: [], blank }
}

// If the offset is within the slots, the subtraction wraps and the offset is the smaller.
inline fn Ring.slot_of(self, place: Size) -> Int {
  claim if @first <= place < @end {
    result == place - @base - if place - @base < @slots.size { 0 } else { @slots.size }
  }

  offset = u64.wrap(place - @base)
  Int.wrap(min(offset, offset -% u64(@slots.size)))
}

pub inline fn Ring.at(self, place: Size) -> edit T {
  require @first <= place < @end

  @slots[@slot_of(place)]
}

pub inline fn Ring.prefetch(self, place: Size) { @slots.prefetch(@slot_of(place)) }

// Returns the item's place.
pub inline fn Ring.push(edit self, take item: T) -> ignorable Size {
  claim result == old @end and @end == result + 1 and @first == old @first
  claim identical(@item(result), item)
  claim every other in @first..result { identical(@item(other), (old self).item(other)) }
  claim identical(@items(), (old self).items() + [item])

  if @end - @first == @slots.size { @grow() }
  place = @end
  @end += 1
  @at(place) = item
  place
}

pub inline fn Ring.remove_before(edit self, place: Size) {
  require @first <= place <= @end
  claim @first == place and @end == old @end
  claim every other in @first..@end { identical(@item(other), (old self).item(other)) }
  claim identical(@items(), (old self).items()[place - old @first..])

  @first = place
  if @first - @base >= @slots.size { @base += @slots.size }
}

fn Ring.grow(edit self) {
  claim @first == old @first and @end == old @end and @slots.size > old @slots.size
  claim every place in @first..@end { identical(@item(place), (old self).item(place)) }

  @slots.rotate_left(@first - @base)
  @base = @first

  // Room that's never touched costs no memory, but each small block that it outgrows does.
  if @slots.size >= 64 { @slots.reserve(max(8192 - @slots.size, 0)) }
  @slots.grow_by(@slots.size / 16 + 4, @blank)
}

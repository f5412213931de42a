// Why both collectors pack every live string intact. They go down from the top in the same way, and
// differ only in how they find the next string. `was` is the space before the collection.
part of space

spec fn Space.bytes_if_from(self, slot: Int, from: Int) -> Int {
  if @span(slot).start >= from { @span(slot).end - @span(slot).start } else { 0 }
}

// Where the live strings from this address up will start, once they're packed.
spec fn Space.packed(self, from: Int) -> Int {
  opaque

  @ram.size - range_list(0, @descriptors).sum(slot => @bytes_if_from(slot, from))
}

// The slot has a string, which ends here.
spec fn Space.owns(self, slot: Int, end: Int) -> Bool {
  0 <= slot < @descriptors and length_in(@ram, slot) > 0 and @span(slot).end == end
}

// This address isn't in the middle of any string, live or dead.
spec fn Space.is_edge(self, at: Int) -> Bool {
  (every slot in 0..@descriptors { not @span(slot).start < at < @span(slot).end })
    and every dead in @garbage { not dead.start < at < dead.end }
}

// No live string starts between these addresses.
spec fn Space.is_gap(self, from: Int, to: Int) -> Bool {
  from <= to and every slot in 0..@descriptors {
    length_in(@ram, slot) == 0 or not from <= @span(slot).start < to
  }
}

proof fn packing_keeps_order(was: Space, low: Int, high: Int) {
  require low <= high
  claim was.packed(low) <= was.packed(high) <= was.ram.size
}

proof fn gap_takes_no_room(was: Space, from: Int, to: Int) {
  require was.is_gap(from, to)
  claim was.packed(from) == was.packed(to)
}

proof fn string_takes_its_room(was: Space, slot: Int) {
  spec span = was.span(slot)

  require was.is_laid_out(), was.owns(slot, span.end)

  claim was.packed(span.end) - was.packed(span.start) == span.end - span.start
  claim was.is_edge(span.start) and was.is_edge(span.end)

  prove every other in 0..was.descriptors { other == slot or was.span(other).is_apart_from(span) }
  sum_differs_at(
    range_list(0, was.descriptors),
    slot,
    other => was.bytes_if_from(other, span.start),
    other => was.bytes_if_from(other, span.end),
  )
}

// The descriptors of the strings from this address up say where they'll be. No other has changed.
spec fn is_mended(was: Space, ram: [u8], from: Int) -> Bool {
  every slot in 0..was.descriptors {
    start = was.span(slot).start
    length_in(ram, slot) == length_in(was.ram, slot)
      and address_in(ram, slot)
        == if length_in(was.ram, slot) > 0 and start >= from { was.packed(start) } else { start }
  }
}

spec fn is_copy(was: [u8], span: Span, ram: [u8], start: Int) -> Bool {
  every at in span.start..span.end { byte_at(ram, at - span.start + start) == byte_at(was, at) }
}

// The strings from this address up have been moved, and all those below it are still there.
spec fn is_moved(was: Space, ram: [u8], from: Int) -> Bool {
  is_same_between(ram, was.ram, 3 * was.descriptors, from) and every slot in 0..was.descriptors {
    span = was.span(slot)
    span.start < from or is_copy(was.ram, span, ram, was.packed(span.start))
  }
}

// The collection has got down to `from`, and packed what it found down to `bottom`.
spec fn is_packed(was: Space, ram: [u8], from: Int, bottom: Int) -> Bool {
  opaque

  was.bottom <= from <= bottom <= was.ram.size
    and bottom == was.packed(from)
    and is_mended(was, ram, from)
    and is_moved(was, ram, from)
}

// It has got down to `end`, and mended the descriptors of a stretch that has `distance` to go.
spec fn is_ready(was: Space, ram: [u8], start: Int, end: Int, distance: Int) -> Bool {
  opaque

  was.bottom <= start <= end <= end + distance <= was.ram.size
    and was.packed(start) == start + distance
    and was.packed(end) == end + distance
    and is_mended(was, ram, start)
    and is_moved(was, ram, end)
    and every slot in 0..was.descriptors {
      span = was.span(slot)
      if length_in(was.ram, slot) > 0 and start <= span.start < end {
        span.end <= end and was.packed(span.start) == span.start + distance
      }
    }
}

proof fn nothing_is_packed(was: Space) {
  require was.is_laid_out()
  claim 3 * was.descriptors <= was.bottom <= was.ram.size <= 0xff00
  claim was.is_edge(was.ram.size) and is_packed(was, was.ram, was.ram.size, was.ram.size)
}

proof fn gap_is_passed(was: Space, ram: [u8], from: Int, to: Int, bottom: Int) {
  require is_packed(was, ram, to, bottom), was.is_gap(from, to), was.bottom <= from
  claim is_packed(was, ram, from, bottom)

  gap_takes_no_room(was, from, to)
}

proof fn stretch_starts(was: Space, ram: [u8], end: Int, bottom: Int) {
  require is_packed(was, ram, end, bottom)
  claim is_ready(was, ram, end, end, bottom - end)
}

proof fn ready_is_inside(was: Space, ram: [u8], start: Int, end: Int, distance: Int) {
  require was.is_laid_out(), is_ready(was, ram, start, end, distance)
  claim 3 * was.descriptors <= was.bottom <= start <= end <= end + distance <= ram.size <= 0xff00
  claim ram.size == was.ram.size
}

proof fn descriptor_is_unmended(
  was: Space,
  ram: [u8],
  start: Int,
  end: Int,
  distance: Int,
  slot: Int,
) {
  require was.is_laid_out(), is_ready(was, ram, start, end, distance)
  require 0 <= slot < was.descriptors, 0 < was.span(slot).start < start
  claim length_in(ram, slot) == length_in(was.ram, slot) > 0
  claim address_in(ram, slot) == address_in(was.ram, slot) >= was.bottom >= 3 * was.descriptors
}

proof fn stretch_grows(
  was: Space,
  before: [u8],
  ram: [u8],
  start: Int,
  end: Int,
  distance: Int,
  slot: Int,
) {
  spec address = was.span(slot).start

  require was.is_laid_out(), is_ready(was, before, start, end, distance), was.owns(slot, start)
  require is_same_between(ram, before, 0, 3 * slot + 1),
    is_same_between(ram, before, 3 * slot + 3, ram.size)
  require address_in(ram, slot) == address + distance

  claim is_ready(was, ram, address, end, distance) and was.is_edge(address)

  slot_is_placed(was, slot)
  string_takes_its_room(was, slot)
  prove every other in 0..was.descriptors {
    other == slot or length_in(was.ram, other) == 0 or not address <= was.span(other).start < start
  }

  prove every other in 0..was.descriptors {
    length_in(ram, other) == length_in(before, other)
      and (other == slot or address_in(ram, other) == address_in(before, other))
  }

  prove is_mended(was, ram, address)
  packed_strings_stay(was, before, ram, end)
}

proof fn packed_strings_stay(was: Space, before: [u8], ram: [u8], end: Int) {
  require is_moved(was, before, end), is_same_between(ram, before, was.packed(end), ram.size)
  claim every slot in 0..was.descriptors {
    if was.span(slot).start >= end {
      is_copy(was.ram, was.span(slot), ram, was.packed(was.span(slot).start))
    }
  }
}

proof fn stretch_is_packed(
  was: Space,
  before: [u8],
  ram: [u8],
  start: Int,
  end: Int,
  distance: Int,
) {
  require was.is_laid_out(), is_ready(was, before, start, end, distance)
  require is_same_between(ram, before, 0, start + distance),
    is_same_between(ram, before, end + distance, ram.size)
  require is_copy(before, Span { start, end }, ram, start + distance)
  claim is_packed(was, ram, start, start + distance)

  ready_is_inside(was, before, start, end, distance)
  packed_strings_stay(was, before, ram, end)

  prove is_mended(was, ram, start)
}

// A mended descriptor points above what's left to sweep, so it can't make a filler pass for a link.
proof fn only_owner_ends_at(was: Space, ram: [u8], at: Int, end: Int, distance: Int, slot: Int) {
  require was.is_laid_out(), was.design is :linked, is_ready(was, ram, at, end, distance)
  require 0 <= slot < was.descriptors
  claim was.owns(slot, at) == (address_in(ram, slot) + length_in(ram, slot) + 2 == at)

  if was.span(slot).start >= at { packing_keeps_order(was, at, was.span(slot).start) }
}

// Below an edge is a live string's back-link, the length of a dead one, or a filler.
proof fn trailer_is_right(was: Space, ram: [u8], at: Int, end: Int, distance: Int) {
  spec word = word_in(ram, at - 2)
  spec dead_start = at - 2 - byte_at(ram, at - 2)

  require was.is_laid_out(), was.design is :linked, is_ready(was, ram, at, end, distance)
  require was.is_edge(at), was.bottom < at

  claim was.bottom + 2 <= at <= ram.size
  claim if byte_at(ram, at - 1) == 0xff {
    was.bottom <= dead_start
      and was.is_gap(dead_start, at)
      and was.is_edge(dead_start)
      and was.garbage.has(Span { start: dead_start, end: at })
  }

  claim word == word_in(was.ram, at - 2)
  claim if reads_as_filler(ram, was.descriptors, at) {
    was.is_gap(at - 1, at)
      and was.is_edge(at - 1)
      and was.garbage.has(Span { start: at - 1, end: at })
  }

  claim if byte_at(ram, at - 1) != 0xff and not reads_as_filler(ram, was.descriptors, at) {
    word % 3 == 0 and was.owns(word / 3, at) and was.span(word / 3).start > 0
  }

  prove was.is_live_at(at - 1) or covers(was.garbage, at - 1)
  if word / 3 < was.descriptors { only_owner_ends_at(was, ram, at, end, distance, word / 3) }
}

spec fn are_searches_of(was: Space, next_down: [u16]) -> Bool {
  next_down.size > was.descriptors and every slot in 0..was.descriptors {
    is_next_down(was.ram, was.descriptors, address_in(was.ram, slot), next_down[slot])
  }
}

proof fn searches_are_of_ram(was: Space, next_down: [u16]) {
  spec count = was.descriptors

  require 3 * count <= was.ram.size, next_down.size > count
  require is_next_down(was.ram[..3 * count], count, was.ram.size, next_down[count])
  require every slot in 0..count {
    is_next_down(
      was.ram[..3 * count],
      count,
      address_in(was.ram[..3 * count], slot),
      next_down[slot],
    )
  }

  claim are_searches_of(was, next_down)
    and is_next_down(was.ram, count, was.ram.size, next_down[count])
}

proof fn search_passes_gap(was: Space, ram: [u8], from: Int, bottom: Int, slot: Int) {
  spec end = was.span(slot).end

  require was.is_laid_out(), is_packed(was, ram, from, bottom), was.is_edge(from)
  require slot != no_string, is_next_down(was.ram, was.descriptors, from, slot)

  claim was.owns(slot, end) and was.is_gap(end, from) and is_packed(was, ram, end, bottom)
  claim length_in(ram, slot) == length_in(was.ram, slot)
    and address_in(ram, slot) == address_in(was.ram, slot)

  gap_is_passed(was, ram, end, from, bottom)
}

// The slot's string has been packed, and its descriptor says where.
spec fn Space.has_packed(self, was: Space, slot: Int) -> Bool {
  span = was.span(slot)
  @string(slot) == was.string(slot)
    and @is_placed(slot)
    and @span(slot)
      == if length_in(was.ram, slot) == 0 {
        Span { start: 0, end: 0 }
      } else {
        Span { start: was.packed(span.start), end: was.packed(span.end) }
      }
}

proof fn slot_is_packed(was: Space, now: Space, slot: Int) {
  spec span = was.span(slot)

  require was.is_laid_out(), now.has_shape_of(was), is_packed(was, now.ram, was.bottom, now.bottom)
  require 0 <= slot < was.descriptors

  claim now.has_packed(was, slot)

  if length_in(was.ram, slot) > 0 {
    string_takes_its_room(was, slot)
    packing_keeps_order(was, was.bottom, span.start)
    packing_keeps_order(was, span.start, span.end)
    prove is_copy(was.ram, span, now.ram, was.packed(span.start))
  }
}

// The packed strings leave no byte between them.
proof fn packing_leaves_no_gap(was: Space, now: Space, from: Int, at: Int) {
  require was.is_laid_out(),
    now.has_shape_of(was),
    every slot in 0..was.descriptors { now.has_packed(was, slot) }
  require from <= was.ram.size, was.packed(from) <= at < was.ram.size
  decreases was.ram.size - from
  claim now.is_live_at(at)

  if range_list(0, was.descriptors)
        .find_where(slot => length_in(was.ram, slot) > 0 and was.span(slot).start == from)
      is some(slot) {
    if not now.span(slot).has(at) { packing_leaves_no_gap(was, now, was.span(slot).end, at) }
  } else {
    gap_takes_no_room(was, from, from + 1)
    packing_leaves_no_gap(was, now, from + 1, at)
  }
}

proof fn packed_are_apart(was: Space, now: Space, slot: Int, other: Int) {
  require now.has_packed(was, slot),
    now.has_packed(was, other),
    was.span(slot).is_apart_from(was.span(other))
  claim now.span(slot).is_apart_from(now.span(other))

  if was.span(slot).end <= was.span(other).start {
    packing_keeps_order(was, was.span(slot).end, was.span(other).start)
  } else {
    packing_keeps_order(was, was.span(other).end, was.span(slot).start)
  }
}

proof fn packing_keeps_layout(was: Space, now: Space) {
  require was.is_laid_out(), now.has_shape_of(was), is_packed(was, now.ram, was.bottom, now.bottom)
  require now.garbage.is_empty()
  claim now.is_laid_out() and now.bottom == now.ram.size - was.live_bytes()
  claim every slot in 0..now.descriptors { now.string(slot) == was.string(slot) }

  prove every slot in 0..now.descriptors { now.has_packed(was, slot) } by {
    slot_is_packed(was, now, slot)
  }

  prove every slot in 0..now.descriptors {
    every other in 0..now.descriptors {
      if slot != other { now.span(slot).is_apart_from(now.span(other)) }
    }
  } by {
    packed_are_apart(was, now, slot, other)
  }

  prove every at in now.bottom..now.ram.size { now.is_live_at(at) } by {
    packing_leaves_no_gap(was, now, was.bottom, at)
  }

  prove every slot in 0..was.descriptors {
    was.bytes_if_from(slot, was.bottom) == footprint(was.design, was.string(slot).size)
  }
}

// What the claims about a Space mean, in terms of the bytes in its RAM. None of this runs, and it
// calls none of the code that it describes.
part of space

spec fn byte_at(ram: [u8], at: Int) -> Int { ram.get(at) else 0 }

spec fn word_in(ram: [u8], at: Int) -> Int { byte_at(ram, at) + 256 * byte_at(ram, at + 1) }

spec fn address_in(ram: [u8], slot: Int) -> Int { word_in(ram, 3 * slot + 1) }

spec fn length_in(ram: [u8], slot: Int) -> Int { byte_at(ram, 3 * slot) }

spec fn bytes_in(ram: [u8], from: Int, to: Int) -> [u8] {
  if 0 <= from <= to <= ram.size { ram[from..to] } else { [] }
}

// The string that a slot's descriptor stands for.
pub spec fn Space.string(self, slot: Int) -> [u8] {
  if slot >= @descriptors { return [] }
  bytes_in(@ram, address_in(@ram, slot), address_in(@ram, slot) + length_in(@ram, slot))
}

// The bytes that a part stands for.
pub spec fn Space.meaning(self, part: Part) -> [u8] {
  match part {
    :literal(listing, length) => bytes_in(listing, listing.size - length, listing.size)
    :string(slot) => @string(slot)
  }
}

// The bytes of all the parts, one after another.
pub spec fn Space.joined(self, parts: [Part]) -> [u8] { parts.flat_map(part => @meaning(part)) }

pub spec fn Space.has_part(self, part: Part) -> Bool {
  match part {
    :literal(listing, length) => length <= listing.size
    :string(slot) => slot < @descriptors
  }
}

// The room that a string of this length takes.
pub spec fn footprint(design: Design, length: Int) -> Int {
  if length <= 0 { 0 } else if design is :linked { length + 2 } else { length }
}

// The room that all the live strings take.
pub spec fn Space.live_bytes(self) -> Int {
  range_list(0, @descriptors).sum(slot => footprint(@design, @string(slot).size))
}

// The size of the string space.
pub spec fn Space.capacity(self) -> Int { @ram.size - 3 * @descriptors }

pub spec fn Space.has_shape_of(self, other: Space) -> Bool {
  @design == other.design and @descriptors == other.descriptors and @ram.size == other.ram.size
}

pub spec fn Space.has_strings_of(self, other: Space) -> Bool {
  @descriptors == other.descriptors
    and every slot in 0..@descriptors { @string(slot) == other.string(slot) }
}

pub spec fn Space.changes_nothing(self, was: Space) -> Bool {
  @has_shape_of(was) and @has_strings_of(was)
}

// Every other slot has the string that it had.
pub spec fn Space.changes_only(self, was: Space, slot: Int) -> Bool {
  @has_shape_of(was)
    and every other in 0..@descriptors { other == slot or @string(other) == was.string(other) }
}

// The slot has just the first `keep` bytes of the string that it had, or all of a shorter one. They
// haven't moved, and no other string has changed.
pub spec fn Space.is_cut_from(self, was: Space, slot: Int, keep: Size) -> Bool {
  @string(slot) == was.string(slot)[..min(keep, was.string(slot).size)]
    and (keep == 0 or address_in(@ram, slot) == address_in(was.ram, slot))
    and @changes_only(was, slot)
}

// The addresses that a string and its trailer take.
spec data Span { start: Int, end: Int }

spec fn Span.has(self, at: Int) -> Bool { @start <= at < @end }

spec fn Span.is_apart_from(self, other: Span) -> Bool { @end <= other.start or other.end <= @start }

// An empty string's span is from 0 to 0.
spec fn Space.span(self, slot: Int) -> Span {
  start = address_in(@ram, slot)
  Span { start, end: start + footprint(@design, length_in(@ram, slot)) }
}

// RAM is as layout.stet draws it. Every byte from the bottom up is in just one string, live or
// dead, and every trailer is right.
pub spec fn Space.is_laid_out(self) -> Bool {
  opaque

  3 * @descriptors <= @bottom <= @ram.size <= 0xff00
    and (every slot in 0..@descriptors { @is_placed(slot) })
    and (every slot in 0..@descriptors {
      every other in 0..@descriptors { slot == other or @span(slot).is_apart_from(@span(other)) }
    })
    and is_garbage(@design, @ram, @bottom, @ram.size, @garbage)
    and (every dead in @garbage {
      every slot in 0..@descriptors { dead.is_apart_from(@span(slot)) }
    })
    and every at in @bottom..@ram.size { @is_live_at(at) or covers(@garbage, at) }
}

// The slot's string is inside the string space, and any back-link leads to the slot's descriptor.
spec fn Space.is_placed(self, slot: Int) -> Bool {
  span = @span(slot)
  if length_in(@ram, slot) == 0 { return span.start == 0 }
  @bottom <= span.start
    and span.end <= @ram.size
    and (@design is :searched or word_in(@ram, span.end - 2) == 3 * slot)
}

spec fn Space.is_live_at(self, at: Int) -> Bool {
  any slot in 0..@descriptors { @span(slot).has(at) }
}

spec fn covers(spans: [Span], at: Int) -> Bool {
  any span in spans { span.has(at) }
}

// These are separate strings between the two addresses, and any trailers mark them as dead. Some
// may be fillers, which always have something below them.
spec fn is_garbage(design: Design, ram: [u8], from: Int, to: Int, spans: [Span]) -> Bool {
  (every dead in spans {
    from <= dead.start < dead.end <= to
      and (is_marked_dead(design, ram, dead) or (from < dead.start and holds_filler(ram, dead)))
  })
    and every i in 0..spans.size {
      every j in 0..i { spans[i].is_apart_from(spans[j]) }
    }
}

spec fn is_marked_dead(design: Design, ram: [u8], span: Span) -> Bool {
  design is :searched
    or (byte_at(ram, span.end - 1) == 0xff
      and byte_at(ram, span.end - 2) == span.end - span.start - 2)
}

spec fn holds_filler(ram: [u8], span: Span) -> Bool {
  span.end == span.start + 1 and byte_at(ram, span.end - 1) == 0xfe
}

// The bytes below `end` are this trailer's.
spec fn Trailer.is_at(self, ram: [u8], end: Int) -> Bool {
  match self {
    :live(owner) => word_in(ram, end - 2) == owner
    :dead(length) => byte_at(ram, end - 2) == length and byte_at(ram, end - 1) == 0xff
    :filler => byte_at(ram, end - 1) == 0xfe
  }
}

// The byte below `end` is $FE, and isn't part of a link to a descriptor whose string ends there.
spec fn reads_as_filler(ram: [u8], descriptors: Int, end: Int) -> Bool {
  word = word_in(ram, end - 2)
  slot = word / 3
  is_link =
    word % 3 == 0 and slot < descriptors and address_in(ram, slot) + length_in(ram, slot) + 2 == end
  byte_at(ram, end - 1) == 0xfe and not is_link
}

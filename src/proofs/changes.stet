// Why joining, handing over, releasing and cutting keep RAM laid out, and change no other string.
part of space

spec fn is_same_between(ram: [u8], was: [u8], from: Int, to: Int) -> Bool {
  ram.size == was.size and every at in 0..ram.size {
    if from <= at < to { ram[at] == was[at] }
  }
}

proof fn slot_is_placed(space: Space, slot: Int) {
  require space.is_laid_out(), 0 <= slot < space.descriptors
  claim 3 * space.descriptors <= space.bottom <= space.ram.size <= 0xff00
  claim space.is_placed(slot) and space.string(slot).size == length_in(space.ram, slot)
}

spec fn Space.differs_in_free_space(self, was: Space) -> Bool {
  @has_shape_of(was)
    and @bottom == was.bottom
    and @garbage == was.garbage
    and is_same_between(@ram, was.ram, 0, 3 * @descriptors)
    and is_same_between(@ram, was.ram, @bottom, @ram.size)
}

proof fn free_space_is_unused(was: Space, now: Space) {
  require was.is_laid_out(), now.differs_in_free_space(was)
  claim now.is_laid_out()
  claim every slot in 0..now.descriptors {
    now.span(slot) == was.span(slot) and now.string(slot) == was.string(slot)
  }

  prove every slot in 0..now.descriptors { now.keeps(was, slot) }
}

spec fn Space.keeps(self, was: Space, slot: Int) -> Bool {
  @span(slot) == was.span(slot) and @string(slot) == was.string(slot) and @is_placed(slot)
}

// Only these slots' descriptors have been written to, and any trailer that ends at `end`.
spec fn Space.is_patched(self, was: Space, slot: Int, other: Int, end: Int) -> Bool {
  @has_shape_of(was) and every at in 0..@ram.size {
    @ram[at] == was.ram[at]
      or 3 * slot <= at < 3 * slot + 3
      or 3 * other <= at < 3 * other + 3
      or (@design is :linked and end - 2 <= at < end)
  }
}

spec fn Space.is_empty_at(self, slot: Int) -> Bool {
  length_in(@ram, slot) == 0 and address_in(@ram, slot) == 0
}

proof fn releasing_keeps_layout(was: Space, now: Space, slot: Int) {
  spec dead = was.span(slot)

  require was.is_laid_out(), 0 <= slot < was.descriptors, length_in(was.ram, slot) > 0
  require now.is_patched(was, slot, slot, dead.end), now.is_empty_at(slot)
  require now.bottom == was.bottom, now.garbage == was.garbage + [dead]
  require is_marked_dead(now.design, now.ram, dead)

  claim now.is_laid_out() and now.changes_only(was, slot)

  prove every other in 0..now.descriptors {
    if other != slot { now.keeps(was, other) }
  }
}

proof fn cutting_keeps_layout(was: Space, now: Space, slot: Int, keep: Size) {
  spec whole = was.span(slot)
  spec dead = Span { start: now.span(slot).end, end: whole.end }

  require was.is_laid_out(), 0 <= slot < was.descriptors, 0 < keep < length_in(was.ram, slot)
  require now.has_shape_of(was), now.bottom == was.bottom, now.garbage == was.garbage + [dead]
  require every at in 0..now.ram.size {
    now.ram[at] == was.ram[at] or at == 3 * slot or whole.start + keep <= at < whole.end
  }

  require length_in(now.ram, slot) == keep, now.is_placed(slot)
  require is_marked_dead(now.design, now.ram, dead) or holds_filler(now.ram, dead)

  claim now.is_laid_out() and now.is_cut_from(was, slot, keep)

  prove now.span(slot).start == whole.start
  prove every other in 0..now.descriptors {
    if other != slot { now.keeps(was, other) }
  }

  // The old garbage is untouched, and what was cut off joins it.
  prove is_garbage(now.design, now.ram, now.bottom, now.ram.size, was.garbage)
  prove is_garbage(now.design, now.ram, now.bottom, now.ram.size, now.garbage)
  prove every at in now.bottom..now.ram.size {
    if was.is_live_at(at) { now.is_live_at(at) or dead.has(at) }
  }
}

proof fn handing_over_keeps_layout(was: Space, now: Space, from: Int, to: Int) {
  require was.is_laid_out(), 0 <= from < was.descriptors, 0 <= to < was.descriptors, from != to
  require length_in(was.ram, from) > 0, was.is_empty_at(to)
  require now.is_patched(was, from, to, was.span(from).end), now.is_empty_at(from)
  require now.span(to) == was.span(from), now.is_placed(to)
  require now.bottom == was.bottom, now.garbage == was.garbage
  claim now.is_laid_out() and now.string(to) == was.string(from)
  claim every slot in 0..now.descriptors {
    slot == from or slot == to or now.string(slot) == was.string(slot)
  }

  prove every slot in 0..now.descriptors {
    if slot != from and slot != to { now.keeps(was, slot) }
  }

  // The string only changes owner, so every byte that was live still is.
  prove every at in now.bottom..now.ram.size {
    if was.is_live_at(at) { now.is_live_at(at) }
  }
}

// These dead strings fill the bytes between the two addresses.
spec fn is_litter(design: Design, ram: [u8], from: Int, to: Int, spans: [Span]) -> Bool {
  from <= to
    and is_garbage(design, ram, from, to, spans)
    and every at in from..to { covers(spans, at) }
}

proof fn adopting_keeps_layout(was: Space, now: Space, slot: Int, length: Int, abandoned: [Span]) {
  spec end = now.bottom + footprint(now.design, length)

  require was.is_laid_out(), 0 <= slot < was.descriptors, was.string(slot).is_empty()
  require is_litter(was.design, was.ram, end, was.bottom, abandoned)
  require 3 * was.descriptors <= now.bottom, now.garbage == was.garbage + abandoned
  require now.is_patched(was, slot, slot, end), now.is_placed(slot)
  require address_in(now.ram, slot) == now.bottom, length_in(now.ram, slot) == length > 0

  claim now.is_laid_out() and now.changes_only(was, slot)
  claim now.string(slot) == bytes_in(was.ram, now.bottom, now.bottom + length)

  prove every other in 0..now.descriptors {
    if other != slot { now.keeps(was, other) }
  }
}

pub proof fn string_has_its_length(space: Space, slot: Int) {
  require space.is_laid_out(), 0 <= slot < space.descriptors
  claim space.string(slot).size == length_in(space.ram, slot) and space.free_bytes() >= 0
}

pub proof fn one_more_part(space: Space, parts: [Part], done: Int) {
  require 0 <= done < parts.size
  claim space.joined(parts[..done + 1]) == space.joined(parts[..done]) + space.meaning(parts[done])
}

pub proof fn live_bytes_differ_at(was: Space, now: Space, slot: Int) {
  require now.changes_only(was, slot), 0 <= slot < was.descriptors
  claim now.live_bytes() - footprint(was.design, now.string(slot).size)
    == was.live_bytes() - footprint(was.design, was.string(slot).size)

  sum_differs_at(
    range_list(0, was.descriptors),
    slot,
    each_slot => footprint(now.design, now.string(each_slot).size),
    each_slot => footprint(was.design, was.string(each_slot).size),
  )
}

pub proof fn same_strings_join_alike(was: Space, now: Space, parts: [Part]) {
  require now.changes_nothing(was)
  claim now.live_bytes() == was.live_bytes() and now.joined(parts) == was.joined(parts)
  claim every done in 0..parts.size + 1 { now.joined(parts[..done]) == was.joined(parts[..done]) }
  claim every done in 0..parts.size + 1 { now.made_by(parts, done) == was.made_by(parts, done) }
}

pub proof fn joins_that_fit_never_collect(was: Space, parts: [Part], count: Int) {
  require 0 <= count <= parts.size
  claim was.after_joins(parts, count).collections >= 0
  claim if was.room_for(parts, count) <= was.free_bytes() {
    was.after_joins(parts, count)
      == Progress { collections: 0, free_bytes: was.free_bytes() - was.room_for(parts, count) }
  }

  if count > 0 { joins_that_fit_never_collect(was, parts, count - 1) }
}

pub proof fn designs_join_alike(one: Space, other: Space, parts: [Part]) {
  claim if one.has_strings_of(other) { one.joined(parts) == other.joined(parts) }
}

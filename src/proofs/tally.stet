// Why the work that the collectors count a stretch at a time adds up to that of each string.
part of space

type Tally = strings | moves | moved_bytes

spec fn Space.share_of(self, tally: Tally, slot: Int, from: Int) -> Int {
  span = @span(slot)
  if length_in(@ram, slot) == 0 or span.start < from { return 0 }
  moves = @packed(span.start) != span.start
  match tally {
    :strings => 1
    :moves => if moves { 1 } else { 0 }
    :moved_bytes => if moves { span.end - span.start } else { 0 }
  }
}

// The total for the live strings from this address up.
spec fn Space.tally(self, tally: Tally, from: Int) -> Int {
  opaque

  range_list(0, @descriptors).sum(slot => @share_of(tally, slot, from))
}

spec fn Space.dead_from(self, from: Int) -> Int {
  opaque

  @garbage.sum(dead => if dead.start >= from { 1 } else { 0 })
}

spec fn Space.false_links_from(self, from: Int) -> Int {
  opaque

  @garbage.sum(dead => if dead.start >= from and @looks_like_link(dead.end) { 1 } else { 0 })
}

// The stretch has this many live strings and no dead ones, and either all of them move or none do.
spec fn is_tallied(was: Space, start: Int, end: Int, distance: Int, strings: Int) -> Bool {
  was.tally(:strings, start) == was.tally(:strings, end) + strings
    and was.tally(:moves, start)
      == was.tally(:moves, end) + (if distance == 0 { 0 } else { strings })
    and was.tally(:moved_bytes, start)
      == was.tally(:moved_bytes, end) + (if distance == 0 { 0 } else { end - start })
    and was.dead_from(start) == was.dead_from(end)
    and was.false_links_from(start) == was.false_links_from(end)
}

// What both collectors have counted once they've got down to `from`.
spec fn has_moved(was: Space, from: Int, before: Work, work: Work) -> Bool {
  work.count(:move_string) == before.count(:move_string) + was.tally(:moves, from)
    and work.count(:copy_byte) == before.count(:copy_byte) + was.tally(:moved_bytes, from)
    and every step in [Step.start_operation, :write_trailer, :start_collection] {
      work.count(step) == before.count(step)
    }
}

spec fn has_swept(was: Space, from: Int, before: Work, work: Work) -> Bool {
  strings = was.tally(:strings, from)
  has_moved(was, from, before, work)
    and work.count(:start_search) == before.count(:start_search)
    and work.count(:read_descriptor)
      == before.count(:read_descriptor) + strings + was.false_links_from(from)
    and work.count(:read_trailer) == before.count(:read_trailer) + strings + was.dead_from(from)
}

proof fn nothing_is_tallied(was: Space) {
  spec top = was.ram.size

  require was.is_laid_out()

  claim was.dead_from(top) == 0 and every tally: Tally { was.tally(tally, top) == 0 }
  claim was.false_links_from(top) == 0
}

proof fn gap_is_not_tallied(was: Space, from: Int, to: Int) {
  require was.is_gap(from, to)
  claim every tally: Tally { was.tally(tally, from) == was.tally(tally, to) }
}

proof fn dead_string_is_tallied(was: Space, span: Span) {
  require was.is_laid_out(), was.garbage.has(span)
  claim was.dead_from(span.start) == was.dead_from(span.end) + 1
  claim was.false_links_from(span.start)
    == was.false_links_from(span.end) + (if was.looks_like_link(span.end) { 1 } else { 0 })
}

proof fn tally_grows(
  was: Space,
  ram: [u8],
  start: Int,
  end: Int,
  distance: Int,
  strings: Int,
  slot: Int,
) {
  spec address = was.span(slot).start

  require was.is_laid_out(), is_ready(was, ram, start, end, distance), was.owns(slot, start)
  require is_tallied(was, start, end, distance, strings)

  claim is_tallied(was, address, end, distance, strings + 1)

  string_takes_its_room(was, slot)
  prove every other in 0..was.descriptors {
    other == slot or was.span(other).is_apart_from(was.span(slot))
  }

  prove every tally: Tally {
    was.tally(tally, address) == was.tally(tally, start) + was.share_of(tally, slot, address)
  } by {
    sum_differs_at(
      range_list(0, was.descriptors),
      slot,
      other => was.share_of(tally, other, address),
      other => was.share_of(tally, other, start),
    )
  }

  sum_same(
    was.garbage,
    dead => if dead.start >= address { 1 } else { 0 },
    dead => if dead.start >= start { 1 } else { 0 },
  )

  sum_same(
    was.garbage,
    dead => if dead.start >= address and was.looks_like_link(dead.end) { 1 } else { 0 },
    dead => if dead.start >= start and was.looks_like_link(dead.end) { 1 } else { 0 },
  )
}

proof fn tally_is_complete(was: Space, now: Space) {
  spec slots = range_list(0, was.descriptors)

  require was.is_laid_out(), now.has_shape_of(was), is_packed(was, now.ram, was.bottom, now.bottom)

  claim was.dead_from(was.bottom) == was.garbage.size
  claim was.false_links_from(was.bottom) == was.garbage.count(dead => was.looks_like_link(dead.end))
  claim was.tally(:strings, was.bottom) == slots.count(slot => length_in(was.ram, slot) > 0)
  claim was.tally(:moves, was.bottom) == slots.count(slot => now.bytes_moved(was, slot) > 0)
  claim was.tally(:moved_bytes, was.bottom) == slots.sum(slot => now.bytes_moved(was, slot))

  prove every slot in 0..was.descriptors {
    was.share_of(:strings, slot, was.bottom) == min(length_in(was.ram, slot), 1)
      and was.share_of(:moves, slot, was.bottom) == min(now.bytes_moved(was, slot), 1)
      and was.share_of(:moved_bytes, slot, was.bottom) == now.bytes_moved(was, slot)
  }
}

// What a true dump is, and why both ways of making one find every string.
part of space

// The row is a piece of RAM, and holds just what it says.
spec fn Space.is_true_row(self, row: Row) -> Bool {
  span = Span { start: row.address, end: row.address + row.bytes.size }
  span.end <= @ram.size
    and row.bytes == bytes_in(@ram, span.start, span.end)
    and match row.content {
      :live(slot) => slot < @descriptors and length_in(@ram, slot) > 0 and span == @span(slot)
      :dead => @design is :linked and @garbage.has(span) and row.bytes.size >= 2
      :filler => @design is :linked and @garbage.has(span) and row.bytes.size == 1
      :garbage => @design is :searched
        and @bottom <= span.start < span.end
        and every slot in 0..@descriptors { span.is_apart_from(@span(slot)) }
      :free => span.start == 3 * @descriptors and span.end == @bottom
    }
}

// These true rows cover each byte from the top of RAM down to `start` once, in order.
spec fn Space.is_dump_to(self, start: Int, listed: [Row]) -> Bool {
  (every row in listed { @is_true_row(row) })
    and (every at in 0..listed.size {
      listed[at].address + listed[at].bytes.size == @top_of(listed, at)
    })
    and start == @top_of(listed, listed.size)
}

// Where the row in this position has to end.
spec fn Space.top_of(self, listed: [Row], at: Int) -> Int {
  require 0 <= at <= listed.size

  if at == 0 { @ram.size } else { listed[at - 1].address }
}

// No run of garbage is split between rows.
spec fn has_whole_runs(listed: [Row]) -> Bool {
  every at in 1..listed.size {
    listed[at].content is not :garbage or listed[at - 1].content is not :garbage
  }
}

proof fn trailer_describes_row(space: Space, end: Int) {
  spec word = word_in(space.ram, end - 2)
  spec dead = Span { start: end - 2 - byte_at(space.ram, end - 2), end }

  require space.is_laid_out(), space.design is :linked
  require space.is_edge(end), space.bottom < end <= space.ram.size

  claim space.bottom + 2 <= end
  claim if byte_at(space.ram, end - 1) == 0xff {
    space.garbage.has(dead) and space.bottom <= dead.start and space.is_edge(dead.start)
  } else if reads_as_filler(space.ram, space.descriptors, end) {
    space.garbage.has(Span { start: end - 1, end }) and space.is_edge(end - 1)
  } else {
    start = space.span(word / 3).start
    space.owns(word / 3, end) and space.bottom <= start and space.is_edge(start)
  }
}

// Why a short LET's copies of a fixed size only ever spill into the free space.
part of space

spec fn writes_between(ram: [u8], was: [u8], from: Int, to: Int) -> Bool {
  is_same_between(ram, was, 0, from) and is_same_between(ram, was, to, ram.size)
}

spec fn Space.is_only_scribbled_on(self, ram: [u8]) -> Bool {
  writes_between(ram, @ram, 3 * @descriptors, @bottom)
}

// The string so far is marked as dead, and lies just below those that were abandoned.
spec fn is_built(
  design: Design,
  ram: [u8],
  address: Int,
  length: Int,
  bottom: Int,
  abandoned: [Span],
) -> Bool {
  end = address + footprint(design, length)
  is_litter(design, ram, end, bottom, abandoned)
    and (length == 0 or is_marked_dead(design, ram, Span { start: address, end }))
}

spec fn with_span(spans: [Span], start: Int, size: Int) -> [Span] {
  if size == 0 { spans } else { spans + [Span { start, end: start + size }] }
}

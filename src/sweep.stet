// The new collector. The two bytes below any string, or below the top of RAM, are the trailer of
// the next string down. That gives its length and its owner, so one sweep finds them all.
part of space

fn Space.collect_by_sweeping(edit self, edit work: Work) {
  lowest = @bottom
  var unswept_end: Size = @ram.size
  @bottom = @ram.size
  while unswept_end > lowest {
    trailer_at = unswept_end - @design.trailer_bytes
    work.add(:read_trailer)
    match Trailer.of_word(@ram.load_le16(trailer_at)) {
      :dead(length) => unswept_end = trailer_at - length
      :live(owner) => {
        work.add(:read_descriptor)
        unswept_end = trailer_at - @length(owner)
        if @address(owner) != unswept_end { panic("a back-link leads to the wrong descriptor") }
        @pack(owner, edit work)
      }
    }
  }
}

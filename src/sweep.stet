// The new collector. The two bytes below any string, or below the top of RAM, are the trailer of
// the next string down. That gives its length and its owner, so one sweep finds them all.
part of space

const trailer_bytes = Design.linked.trailer_bytes

fn Space.collect_by_sweeping(edit self, edit work: Work) {
  lowest = @bottom
  var unswept_end: Size = @ram.size
  @bottom = @ram.size
  while unswept_end > lowest {
    match Trailer.of_word(@ram.load_le16(unswept_end - trailer_bytes)) {
      :dead(length) => {
        work.add(:read_trailer)
        unswept_end -= trailer_bytes + length
      }
      :live(_) => {
        stretch = follow_links(edit @ram, unswept_end, lowest, @bottom - unswept_end)
        work.add(:read_trailer, stretch.strings)
        work.add(:read_descriptor, stretch.strings)
        @pack(stretch, edit work)
        unswept_end = stretch.start
      }
    }
  }
}

// Sweeps down from `end` as far as the first dead string, and adds `distance` to the address in the
// descriptor of each live one.
fn follow_links(edit ram: [u8], end: Size, lowest: Size, distance: Size) -> Stretch {
  require lowest >= descriptor_bytes, end + distance <= ram.size <= max_ram_bytes

  var start: Size = end, strings: Size = 0
  while start > lowest {
    invariant start + strings <= end

    ram.prefetch(start - 256)  // Processors fetch ahead less well going down than going up.
    :live(owner) = Trailer.of_word(ram.load_le16(start - trailer_bytes)) else break
    address = Int(ram.load_le16(owner + 1))
    if address + ram[owner] + trailer_bytes != start {
      panic("a back-link leads to the wrong descriptor")
    }

    ram.store_le16(owner + 1, u16(address + distance))
    start = address
    strings += 1
  }

  Stretch { start, end, strings }
}

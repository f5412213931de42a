// Checks RAM against the map in layout.stet. It decodes the bytes for itself, so that it can't
// share a mistake with the code that wrote them. It isn't part of the machine, and costs no cycles.
part of space

// Whether the live strings are inside the string space, and none overlaps another. With links, also
// whether each one's back-link leads to its own descriptor, and all else is marked as dead.
pub fn Space.is_sound(self) -> Bool {
  if not @descriptors * 3 <= @bottom <= @ram.size <= 0xff00 { return false }

  var strings = 0
  for at in 0..@descriptors * 3 by 3 {
    length = @ram[at]
    address = @word_at(at + 1)
    if (length == 0) != (address == 0) { return false }
    if length == 0 { continue }
    if address < @bottom or address + length > @ram.size { return false }
    strings += 1
  }

  if @design is :linked { @sound_links() == strings } else { not @has_overlap() }
}

// Walks down from the top, which has to end exactly at the bottom, and counts the live strings that
// it meets. Returns none if it meets anything but a dead marker, a true back-link or a filler.
fn Space.sound_links(self) -> Int? {
  var end: Int = @ram.size, links = 0
  while end > @bottom {
    trailer = end - 2
    if trailer <= @bottom { return none }
    at = @word_at(trailer)
    if @ram[end - 1] == 0xff {
      end = trailer - @ram[trailer]
    } else if at % 3 == 0 and at < @descriptors * 3 and @word_at(at + 1) + @ram[at] == trailer {
      end = trailer - @ram[at]
      links += 1
    } else if @ram[end - 1] == 0xfe {
      end -= 1
    } else {
      return none
    }
  }

  if end == @bottom { links } else { none }
}

fn Space.has_overlap(self) -> Bool {
  var owned = List.filled(@ram.size.ceil_div(8), u8(0))  // A bit for each byte of RAM.
  for at in 0..@descriptors * 3 by 3 {
    start = @word_at(at + 1)
    for address in start..start + @ram[at] {
      bit = u8(1) << (address % 8)
      if (owned[address / 8] & bit) != 0 { return true }
      owned[address / 8] |= bit
    }
  }

  false
}

fn Space.word_at(self, at: Size) -> Int { Int(@ram[at]) + 256 * Int(@ram[at + 1]) }

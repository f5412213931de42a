// Checks RAM against the map in layout.stet. It decodes the bytes for itself, so that it can't
// share a mistake with the code that wrote them. It isn't part of the machine, and costs no cycles.
part of space

// Whether the live strings are inside the string space, and none overlaps another. With links, also
// whether each one's back-link leads to its own descriptor, and all else is marked as dead.
pub fn Space.is_sound(self) -> Bool {
  if not @descriptors * 3 <= @bottom <= @ram.size <= 0xff00 { return false }

  var owners = Map<Int, Int>()  // From each live string's end to the address of its descriptor.
  for at in 0..@descriptors * 3 by 3 {
    length = Int(@ram[at])
    address = Int(@ram[at + 1]) + 256 * Int(@ram[at + 2])
    if (length == 0) != (address == 0) or owners.has(address + length) { return false }
    if length > 0 { owners[address + length] = at }
  }

  // A walk from the top has to meet every live string, and end exactly at the bottom.
  is_linked = @design is :linked
  var end: Int = @ram.size
  while end > @bottom {
    if is_linked { end -= 2 }
    if end <= @bottom { return false }
    if owners.swap_remove(end) is some(at) {
      if is_linked and Int(@ram[end]) + 256 * Int(@ram[end + 1]) != at { return false }
      end -= @ram[at]
    } else if is_linked {
      if @ram[end + 1] != 0xff { return false }
      end -= @ram[end]
    } else {
      end -= 1
    }
  }

  end == @bottom and owners.is_empty()
}

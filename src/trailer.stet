// Writes and reads the trailers that layout.stet draws. Each is found by its end, since that's
// where a walk down from the top of RAM meets it.
part of space

// A filler has one byte, and no string. The others have `trailer_bytes`.
type Trailer = live(owner: Address) | dead(length: u8) | filler

const trailer_bytes = Design.linked.trailer_bytes

inline fn Trailer.write(self, edit ram: [u8], end: Size) {
  proved require 2 <= end <= ram.size
  claim @is_at(ram, end)

  match self {
    :live(owner) => ram.store_le16(end - trailer_bytes, u16(owner))
    :dead(length) => ram.store_le16(end - trailer_bytes, u16(dead_marker * 256 + Int(length)))
    :filler => ram[end - 1] = layout.filler
  }
}

// A back-link can end in the filler's byte too. But a true one leads to a descriptor whose string
// ends there, and no string ends at a filler.
inline fn Trailer.read(ram: [u8], descriptors: Size, end: Size) -> Trailer {
  proved require 2 <= end <= ram.size and 3 * descriptors <= ram.size
  claim (result is :filler) == reads_as_filler(ram, descriptors, end)

  // It's the trailer that was written there, so no back-link can be mistaken for a dead marker.
  claim every written: Trailer {
    if written.is_at(ram, end) and (written is :filler) == reads_as_filler(ram, descriptors, end) {
      result == written
    }
  }

  word = Int(ram.load_le16(end - trailer_bytes))
  if word < layout.filler * 256 { return :live(word) }
  if word / 256 == dead_marker { return :dead(u8(word % 256)) }

  is_link = is_descriptor(word, descriptors)
    and Int(ram.load_le16(word + 1)) + ram[word] + trailer_bytes == end
  if is_link { :live(word) } else { :filler }
}

fn is_descriptor(at: Size, descriptors: Size) -> Bool {
  at % descriptor_bytes == 0 and at / descriptor_bytes < descriptors
}

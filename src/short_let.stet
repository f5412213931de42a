// A quick way to run the usual LET, whose strings are short and have plenty of room. No collection
// can start, so nothing reads the half-joined string's descriptor, and it's kept in registers.
part of space

// Every copy is of this many bytes, and so needs no branch on the length. It's lined up by the end
// of the string, which puts the excess in the free space below.
pub const short_bytes = 64

// Joins the parts and gives the result to the variable, leaving the same strings and counting the
// same work as `join` and `hand_over` would by way of the last descriptor. For any other kind of
// LET it returns false, having changed nothing but free space.
pub simd fn Space.try_short_let(edit self, variable: Slot, parts: [Part], edit work: Work) -> Bool {
  require variable < @descriptors - 1

  trailer = @design.trailer_bytes
  floor = @descriptors * descriptor_bytes + short_bytes
  edit ram = @ram[..]
  var address: Size = @bottom, length: Size = 0, copied: Size = 0
  for part in parts {
    end = address - trailer
    if end - short_bytes < floor { return false }

    var added: Size = 0
    match part {
      :literal(listing, size) => {
        if listing.size < short_bytes { return false }
        ram[end - short_bytes..end].copy_from(listing[listing.size - short_bytes..])
        added = size
      }
      :string(source) => {
        if source >= @descriptors - 1 { return false }
        added = ram[source * descriptor_bytes]
        if added == 0 { return false }
        copy_short(edit ram, ram.load_le16(source * descriptor_bytes + 1) + added, end)
      }
    }

    if not 0 < added <= short_bytes - length { return false }
    if length > 0 { copy_short(edit ram, address + length, end - added) }
    length += added
    copied += length
    address = end - length
    if trailer > 0 { ram.store_le16(end, Trailer.dead(u8(length)).word()) }
  }

  if length == 0 { return false }

  // The long way links each new string, and marks it as dead when the next one replaces it.
  if trailer > 0 { work.add(:write_trailer, 2 * parts.size - 1) }
  work.add(:start_join, parts.size)
  work.add(:copy_byte, copied)
  @bottom = address
  @release(variable, edit work)
  @bind(variable, address, length, edit work)
  true
}

inline fn copy_short(edit ram: [u8], from_end: Size, to_end: Size) {
  var bytes = [u8(0); short_bytes]
  bytes.copy_from(ram[from_end - short_bytes..from_end])
  ram[to_end - short_bytes..to_end].copy_from(bytes)
}

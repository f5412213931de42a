// The old collector. Nothing in a string says who owns it, or whether anyone does, so the only way
// to find the next string to move is to read every descriptor.
part of space

fn Space.collect_by_searching(edit self, edit work: Work) {
  var unmoved_end: Size = @ram.size  // Every live string below this address is still to be moved.
  @bottom = @ram.size
  loop {
    work.add(:start_search)
    work.add(:read_descriptor, @descriptors)
    table = @ram[..@descriptors * descriptor_bytes]
    slot = highest_string_below(table, u16(unmoved_end)) else return
    unmoved_end = @address(slot)
    @pack(slot, edit work)
  }
}

// Returns the owner of the string with the highest address below the limit. Nearly all of the real
// running time is spent here, so each candidate becomes one number, with its address above its
// slot, and the search is a maximum that the compiler vectorizes.
simd fn highest_string_below(table: [u8], limit: u16) -> Slot? {
  require table.size <= max_ram_bytes

  var best: u32 = 0
  for slot in 0..table.size / descriptor_bytes {
    address = table.load_le16(slot * descriptor_bytes + 1)
    best = max(best, if address < limit { (u32(address) << 16) | u32(slot) } else { 0 })
  }

  // Empty strings have address 0, and are never moved.
  if (best >> 16) == 0 { none } else { Int(best & 0xffff) }
}

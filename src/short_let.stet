// A quick way to run the usual LET, whose strings are short and have plenty of room. No collection
// can start, so nothing reads the half-joined string's descriptor, and it's kept in registers.
part of space

// Every copy is of this many bytes, and so needs no branch on the length. It's lined up by the end
// of the string, which puts the excess in the free space below.
pub const short_bytes = 64

// Joins the parts and gives the result to the variable, leaving the same strings and counting the
// same work as `join` and `hand_over` would by way of the last descriptor. For any other kind of
// LET it returns false, having changed nothing but free space.
pub simd fn Space.try_short_let(edit self, variable: Slot, parts: [Part], edit work: Work) -> Bool {
  require variable < @descriptors - 1
  proved require @is_laid_out()
  claim @is_laid_out()
  claim never panics except [Work.add]
  claim if result {
    @changes_only(old self, variable) and @string(variable) == (old self).joined(parts)
  } else {
    @changes_nothing(old self) and @free_bytes() == (old self).free_bytes() and work == old work
  }

  claim if result {
    (old self).is_cost_of_let(variable, parts, old work, work)
      and 0 <= @free_bytes() == (old self).free_bytes() - (old self).room_for(parts, parts.size)
  }

  built =
    build_short(edit @ram, @design.trailer_bytes, @descriptors, @bottom, parts, proof_only(self))
  proof free_space_is_unused(old self, self)
  Built { address, length, copied, abandoned } = built else return false

  // The long way links each new string, and marks it as dead when the next one replaces it.
  if @design is :linked { work.add(:write_trailer, 2 * parts.size - 1) }
  work.add(:start_operation, parts.size)
  work.add(:copy_byte, copied)
  @adopt(variable, address, length, abandoned, edit work)
  true
}

// A joined string in the free space, below the half-joined ones that led to it.
data Built { address: Size, length: Size, copied: Size, abandoned: ProofOnly<List<Span>> }

inline fn build_short(
  edit ram: [u8],
  trailer: Size,
  descriptors: Size,
  bottom: Size,
  parts: [Part],
  was: ProofOnly<Space>,
) -> Built? {
  require bottom <= ram.size <= max_ram_bytes, descriptors <= layout.max_descriptors, trailer <= 2
  proved require was.is_laid_out() and ram == was.ram and trailer == was.design.trailer_bytes
  proved require descriptors == was.descriptors and bottom == was.bottom
  claim was.is_only_scribbled_on(ram)
  claim if result is some(built) {
    1 <= built.length <= short_bytes
      and 3 * descriptors <= built.address
      and parts.size <= built.length
      and bytes_in(ram, built.address, built.address + built.length) == was.joined(parts)
      and is_litter(
        was.design,
        ram,
        built.address + footprint(was.design, built.length),
        bottom,
        built.abandoned,
      )
  }

  claim if result is some(built) {
    made = was.made_by(parts, parts.size)
    made.size == parts.size > 0
      and made.sum() == built.copied
      and built.address == bottom - was.room_for(parts, parts.size)
  }

  floor = descriptors * descriptor_bytes + short_bytes
  var address: Size = bottom, length: Size = 0, copied: Size = 0
  spec var abandoned: List<Span> = []
  for done, part in parts {
    // The excess of each copy has landed in the free space, below the strings that were made.
    invariant was.is_only_scribbled_on(ram)
      and is_built(was.design, ram, address, length, bottom, abandoned)
    invariant was.made_by(parts, done).size == done and was.made_by(parts, done).sum() == copied
    invariant address == bottom - was.room_for(parts, done)
    invariant bytes_in(ram, address, address + length) == was.joined(parts[..done])

    end = address - trailer
    if end - short_bytes < floor { return none }

    added = try write_part(edit ram, part, end, descriptors, was)
    if not 0 < added <= short_bytes - length { return none }
    if length > 0 { copy_short(edit ram, address + length, end - added) }
    if trailer > 0 {
      Trailer.dead(u8(length + added)).write(edit ram, end + trailer_bytes)
    }

    spec abandoned = with_span(abandoned, address, footprint(was.design, length))
    length += added
    copied += length
    address = end - length
  }

  if length == 0 { return none }
  Built { address, length, copied, abandoned: proof_only(abandoned) }
}

// Writes the part so that it ends at `end`, and returns its length. If that's over `short_bytes`,
// only the end of it has been written.
inline fn write_part(
  edit ram: [u8],
  part: Part,
  end: Size,
  descriptors: Size,
  was: ProofOnly<Space>,
) -> Size? {
  proved require was.is_laid_out()
    and was.is_only_scribbled_on(ram)
    and descriptors == was.descriptors
  proved require 3 * descriptors + short_bytes <= end <= was.bottom
  claim writes_between(ram, old ram, end - short_bytes, end)
  claim if result is some(added) and added <= short_bytes {
    bytes_in(ram, end - added, end) == was.meaning(part)
  }

  match part {
    :literal(listing, size) => {
      if listing.size < short_bytes { return none }
      ram[end - short_bytes..end].copy_from(listing[listing.size - short_bytes..])
      size
    }
    :string(source) => {
      if source >= descriptors - 1 { return none }
      size = ram[source * descriptor_bytes]
      if size == 0 { return none }
      copy_short(edit ram, ram.load_le16(source * descriptor_bytes + 1) + size, end)
      size
    }
  }
}

inline fn copy_short(edit ram: [u8], from_end: Size, to_end: Size) {
  var bytes = [u8(0); short_bytes]
  bytes.copy_from(ram[from_end - short_bytes..from_end])
  ram[to_end - short_bytes..to_end].copy_from(bytes)
}

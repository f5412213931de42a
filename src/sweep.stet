// The new collector. Everything in the string space ends in a trailer: a live string's back-link, a
// dead string's length and marker, or a filler, which is a lone byte. Each leads to where the next
// one down ends, so one sweep from the top of RAM finds them all.
part of space

fn Space.collect_by_sweeping(edit self, edit work: Work) {
  proved require @is_laid_out() and @design is :linked
  claim @has_shape_of(old self) and is_packed(old self, @ram, old @bottom, @bottom)
  claim has_swept(old self, old @bottom, old work, work)

  was: ProofOnly<Space> = proof_only(self)
  proof nothing_is_packed(was)
  proof nothing_is_tallied(was)
  lowest = @bottom
  var unswept_end: Size = @ram.size
  @bottom = @ram.size
  while unswept_end > lowest {
    // All that has been swept is packed, and a live string, a dead one or a filler ends below it.
    invariant is_packed(was, @ram, unswept_end, @bottom) and was.is_edge(unswept_end)
    invariant has_swept(was, unswept_end, old work, work)
    decreases unswept_end

    proof trailer_is_right(was, @ram, unswept_end, unswept_end, @bottom - unswept_end)
    match Trailer.read(@ram, @descriptors, unswept_end) {
      :dead(length) => {
        work.add(:read_trailer)
        proof gap_is_passed(was, @ram, unswept_end - trailer_bytes - length, unswept_end, @bottom)
        proof gap_is_not_tallied(was, unswept_end - trailer_bytes - length, unswept_end)
        proof dead_string_is_tallied(was, Span {
          start: unswept_end - trailer_bytes - length,
          end: unswept_end,
        })

        unswept_end -= trailer_bytes + length
      }
      :filler => {
        work.add(:read_trailer)

        // If it looked like a back-link, it took a descriptor to tell that it isn't one.
        word = @ram.load_le16(unswept_end - trailer_bytes)
        if is_descriptor(word, @descriptors) { work.add(:read_descriptor) }
        proof gap_is_not_tallied(was, unswept_end - 1, unswept_end)
        proof dead_string_is_tallied(was, Span { start: unswept_end - 1, end: unswept_end })
        unswept_end -= 1
      }
      :live(_) => {
        distance = @bottom - unswept_end
        stretch = follow_links(edit @ram, @descriptors, unswept_end, lowest, distance, was)
        work.add(:read_trailer, stretch.strings)
        work.add(:read_descriptor, stretch.strings)
        @pack(stretch, was, edit work)
        unswept_end = stretch.start
      }
    }
  }
}

// Sweeps down from `end` as far as the first garbage, and adds `distance` to the address in the
// descriptor of each live one.
fn follow_links(
  edit ram: [u8],
  descriptors: Size,
  end: Size,
  lowest: Size,
  distance: Size,
  was: ProofOnly<Space>,
) -> Stretch {
  require lowest >= descriptor_bytes, end + distance <= ram.size <= max_ram_bytes
  proved require was.is_laid_out() and was.design is :linked and lowest == was.bottom
  proved require was.is_edge(end) and lowest < end and is_ready(was, ram, end, end, distance)
  proved require descriptors == was.descriptors
  proved require byte_at(ram, end - 1) != 0xff and not reads_as_filler(ram, descriptors, end)
  claim result.end == end and lowest <= result.start < end and was.is_edge(result.start)
  claim is_ready(was, ram, result.start, end, distance)
  claim is_tallied(was, result.start, end, distance, result.strings)

  var start: Size = end, strings: Size = 0
  while start > lowest {
    invariant start + strings <= end
    invariant start >= lowest and was.is_edge(start) and is_ready(was, ram, start, end, distance)
    decreases start

    proof trailer_is_right(was, ram, start, end, distance)
    ram.prefetch(start - 256)  // Processors fetch ahead less well going down than going up.
    :live(owner) = Trailer.read(ram, descriptors, start) else break
    proof descriptor_is_unmended(was, ram, start, end, distance, owner / 3)
    address = Int(ram.load_le16(owner + 1))
    if address + ram[owner] + trailer_bytes != start {
      panic("a back-link leads to the wrong descriptor")
    }

    spec before = ram
    ram.store_le16(owner + 1, u16(address + distance))
    proof stretch_grows(was, before, ram, start, end, distance, owner / 3)
    proof tally_grows(was, before, start, end, distance, strings, owner / 3)
    start = address
    strings += 1
  }

  Stretch { start, end, strings }
}

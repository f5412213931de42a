// Lists what's in the string space, knowing only what's in RAM. Like the audit, it isn't part of
// the machine, and costs no cycles.
part of space

// Only links can tell one dead string from the next. Without them, a run of dead ones is `garbage`.
pub type Content = live(Slot) | dead | filler | garbage | free

// A string's bytes include its trailer.
pub data Row { address: Size, bytes: [u8], content: Content }

// The rows go from the top of the string space down, and the last is the free space.
pub fn Space.dump(self) -> List<Row> {
  proved require @is_laid_out()
  claim never panics
  claim terminates

  // It shows what's really in RAM, and every byte of the string space exactly once.
  claim @is_dump_to(3 * @descriptors, result) and has_whole_runs(result)
  claim result.size > 0 and result[result.size - 1].content is :free

  var listed = match @design {
    :searched => @rows_by_searching()
    :linked => @rows_by_sweeping()
  }

  listed.push(@row(@descriptors * descriptor_bytes, @bottom, :free))
  listed
}

fn Space.row(self, start: Size, end: Size, content: Content) -> Row {
  Row { address: start, bytes: @ram[start..end], content }
}

fn Space.rows_by_searching(self) -> List<Row> {
  proved require @is_laid_out() and @design is :searched
  claim @is_dump_to(@bottom, result) and has_whole_runs(result)

  proof nothing_is_packed(self)
  next_down = search_below_each(@ram[..@descriptors * descriptor_bytes], u16(@ram.size))
  var listed = List<Row>(), end: Size = @ram.size, slot = next_down[@descriptors]
  while slot != no_string {
    invariant @is_dump_to(end, listed) and has_whole_runs(listed)
    invariant listed.is_empty() or listed[listed.size - 1].content is not :garbage
    invariant @bottom <= end <= @ram.size and @is_edge(end)
    invariant is_next_down(@ram, @descriptors, end, slot)
    decreases end

    proof string_takes_its_room(self, slot)
    string_end = @address(slot) + @length(slot)
    if string_end < end { listed.push(@row(string_end, end, :garbage)) }
    end = @address(slot)
    listed.push(@row(end, string_end, :live(slot)))
    slot = next_down[slot]
  }

  if @bottom < end { listed.push(@row(@bottom, end, :garbage)) }
  listed
}

fn Space.rows_by_sweeping(self) -> List<Row> {
  proved require @is_laid_out() and @design is :linked
  claim @is_dump_to(@bottom, result)

  var listed = List<Row>(), end: Size = @ram.size
  while end > @bottom {
    invariant @is_dump_to(end, listed) and @bottom <= end <= @ram.size and @is_edge(end)
    decreases end

    proof trailer_describes_row(self, end)
    row = match Trailer.read(@ram, @descriptors, end) {
      :dead(length) => @row(end - trailer_bytes - length, end, :dead)
      :filler => @row(end - 1, end, :filler)
      :live(owner) => {
        slot = owner / descriptor_bytes
        @row(@address(slot), end, :live(slot))
      }
    }

    listed.push(row)
    end = row.address
  }

  listed
}

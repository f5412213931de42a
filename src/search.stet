// The old collector. Nothing in a string says who owns it, or whether anyone does, so the only way
// to find the next string to move is to read every descriptor.
//
// The Sibyl-79 searches below the top of RAM, then below the string that it found, and so on. Each
// search depends only on where the strings were when the collection began, so the real computer
// makes all those searches first, side by side. Every one of them still reads every descriptor.
part of space

import masks

const lanes = 32                     // Searches in a vector.
const rows = 4                       // Vectors in a group.
const group_searches = lanes * rows  // Searches that go through the descriptors together.
const block_steps = 64               // Steps between notes of where each search's best was seen.
const no_string: u16 = 0xffff        // This is above every slot.

// With fewer searches than this, sharing them among cores costs more than it saves.
const min_shared_searches = 512

fn Space.collect_by_searching(edit self, edit work: Work) {
  proved require @is_laid_out() and @design is :searched
  claim @has_shape_of(old self) and is_packed(old self, @ram, old @bottom, @bottom)
  claim has_moved(old self, old @bottom, old work, work)
  claim work.count(:read_trailer) == (old work).count(:read_trailer)
  claim work.count(:start_search)
    == (old work).count(:start_search) + (old self).tally(:strings, old @bottom) + 1
  claim work.count(:read_descriptor)
    == (old work).count(:read_descriptor)
      + ((old self).tally(:strings, old @bottom) + 1) * @descriptors

  was: ProofOnly<Space> = proof_only(self)
  proof nothing_is_packed(was)
  proof nothing_is_tallied(was)
  next_down = search_below_each(@ram[..@descriptors * descriptor_bytes], u16(@ram.size))
  proof searches_are_of_ram(was, next_down)

  // Other cores wrote most of this, and it's about to be read in no order.
  for at in 0..next_down.size by lanes { next_down.prefetch(at) }

  var slot = next_down[@descriptors], searches: Size = 1
  @bottom = @ram.size
  spec var reached: Int = @ram.size
  while slot != no_string {
    // All from `reached` up is packed, and `slot` owns the next string down.
    invariant is_packed(was, @ram, reached, @bottom)
      and is_next_down(was.ram, was.descriptors, reached, slot)
    invariant was.bottom <= reached <= @bottom <= @ram.size and searches + reached <= @ram.size + 1
    invariant has_moved(was, reached, old work, work)
      and searches == was.tally(:strings, reached) + 1
    invariant every step in [Step.start_search, :read_descriptor, :read_trailer] {
      work.count(step) == (old work).count(step)
    }

    decreases reached

    proof search_passes_gap(was, @ram, reached, @bottom, slot)
    end = @address(slot) + @length(slot)
    proof gap_is_not_tallied(was, end, reached)
    proof stretch_starts(was, @ram, end, @bottom)
    stretch = follow_searches(edit @ram, next_down, edit slot, end, @bottom - end, was)
    @pack(stretch, was, edit work)
    searches += stretch.strings
    spec reached = stretch.start
  }

  proof gap_is_not_tallied(was, was.bottom, reached)
  work.add(:start_search, searches)
  work.add(:read_descriptor, searches * @descriptors)
}

// Goes from each string to the one that its search found, as far as the first gap, and adds
// `distance` to the address in each descriptor. It leaves `slot` at the string below the gap.
fn follow_searches(
  edit ram: [u8],
  next_down: [u16],
  edit slot: u16,
  end: Size,
  distance: Size,
  was: ProofOnly<Space>,
) -> Stretch {
  require end + distance <= ram.size <= max_ram_bytes
  proved require was.is_laid_out() and was.design is :searched and are_searches_of(was, next_down)
  proved require was.owns(slot, end) and is_ready(was, ram, end, end, distance)
  claim result.end == end and was.bottom <= result.start < end and was.is_edge(result.start)
  claim result.start + result.strings <= end
    and is_tallied(was, result.start, end, distance, result.strings)
  claim is_ready(was, ram, result.start, end, distance)
    and is_next_down(was.ram, was.descriptors, result.start, slot)

  var start: Size = end, strings: Size = 0, owner = slot
  while owner != no_string {
    invariant start >= was.bottom and start + strings <= end and was.is_edge(start)
    invariant is_ready(was, ram, start, end, distance)
      and is_next_down(was.ram, was.descriptors, start, owner)
    decreases start

    proof descriptor_is_unmended(was, ram, start, end, distance, owner)
    at = Int(owner) * descriptor_bytes
    address = Int(ram.load_le16(at + 1))
    if address + ram[at] != start { break }
    spec before = ram
    ram.store_le16(at + 1, u16(address + distance))
    proof stretch_grows(was, before, ram, start, end, distance, owner)
    proof tally_grows(was, before, start, end, distance, strings, owner)
    start = address
    strings += 1
    owner = next_down[owner]
  }

  slot = owner
  Stretch { start, end, strings }
}

// What one search should find: the owner of the highest string below the limit, if there is one.
spec fn is_next_down(ram: [u8], descriptors: Int, limit: Int, owner: Int) -> Bool {
  highest = if owner == no_string { 0 } else { address_in(ram, owner) }
  (owner == no_string or (0 <= owner < descriptors and 0 < highest < limit))
    and every slot in 0..descriptors { not highest < address_in(ram, slot) < limit }
}

// For each slot, returns the owner of the highest string below that slot's own, or `no_string`. The
// item after the last slot's is the owner of the highest string below `top`.
fn search_below_each(table: [u8], top: u16) -> List<u16> {
  spec count = table.size / descriptor_bytes
  require table.size <= max_ram_bytes
  claim never panics
  claim terminates
  claim result.size > count and is_next_down(table, count, top, result[count])
  claim every slot in 0..count {
    is_next_down(table, count, address_in(table, slot), result[slot])
  }

  descriptors = table.size / descriptor_bytes

  // The margins have address 0, as empty strings do, and so are never found.
  var addresses = List.filled(lanes + descriptors + lanes + block_steps, u16(0))
  read_addresses(table, edit addresses[lanes..lanes + descriptors])

  var searches = List.filled((descriptors + 1).round_up(group_searches), u16(0))
  searches[..descriptors].copy_from(addresses[lanes..lanes + descriptors])
  searches[descriptors] = top
  search_all(addresses, edit searches)
  searches
}

inline fn search_all(addresses: [u16], edit searches: [u16]) {
  proved require has_margins(addresses) and addresses.size <= 1 << 15
  proved require searches.size % group_searches == 0
  claim every at in 0..searches.size { is_found(addresses, (old searches)[at], searches[at]) }

  if searches.size < min_shared_searches {
    for first in 0..searches.size by group_searches {
      // The groups that are left still hold their limits.
      invariant every at in first..searches.size { searches[at] == (old searches)[at] }

      search_group(addresses, edit searches[first..first + group_searches])
    }
  } else {
    searches.parallel_chunks(group_searches, (_, edit group) => search_group(addresses, edit group))
  }
}

simd fn read_addresses(table: [u8], edit addresses: [u16]) {
  require table.size >= addresses.size * descriptor_bytes
  claim every slot in 0..addresses.size { addresses[slot] == address_in(table, slot) }

  for slot in 0..addresses.size {
    addresses[slot] = table.load_le16(slot * descriptor_bytes + 1)
  }
}

// A number for each search in a group.
type Grid = [[u16; lanes]; rows]

// Replaces each limit with the owner of the highest string below it. Most of the real running time
// is spent here. Each lane is one search, and at each step lane k reads `addresses[step + k]`,
// so the table slides past all of the lanes with no shuffling.
simd fn search_group(addresses: [u16], edit searches: [u16]) {
  require searches.size == group_searches, lanes + block_steps <= addresses.size <= 1 << 15
  proved require has_margins(addresses)
  claim every at in 0..group_searches { is_found(addresses, (old searches)[at], searches[at]) }

  // Nothing searches below an empty string.
  if searches.all(limit => limit == 0) { return searches.fill(no_string) }

  limit = grid_of(searches)
  var best = [[u16(0); lanes]; rows], best_block = copy best
  scan(addresses, limit, edit best, edit best_block)

  var found = [u16(0); group_searches], read_from = [u16(0); group_searches]
  for row in 0..rows {
    invariant every at in 0..row * lanes {
      is_located(addresses, searches[at], found[at], read_from[at])
    }

    for k in 0..lanes {
      address = best[row][k] +% limit[row][k]
      found[row * lanes + k] = if address < limit[row][k] { address } else { 0 }
      read_from[row * lanes + k] = best_block[row][k] + u16(k)
    }
  }

  for search, address in found {
    // The limits so far have been replaced by their answers.
    invariant every at in 0..search { is_found(addresses, (old searches)[at], searches[at]) }

    searches[search] = owner_of(addresses, address, read_from[search], proof_only(searches[search]))
  }
}

inline fn grid_of(numbers: [u16]) -> Grid {
  require numbers.size == group_searches
  claim every row in 0..rows {
    every k in 0..lanes { result[row][k] == numbers[row * lanes + k] }
  }

  var grid = [[u16(0); lanes]; rows]
  for row in 0..rows {
    for k in 0..lanes { grid[row][k] = numbers[row * lanes + k] }
  }

  grid
}

// Finds each search's best rank, and the block of steps that it was seen in.
inline fn scan(addresses: [u16], limit: Grid, edit best: Grid, edit best_block: Grid) {
  require lanes + block_steps <= addresses.size <= 1 << 15
  proved require every row in 0..rows {
    every k in 0..lanes { best[row][k] == 0 and best_block[row][k] == 0 }
  }

  claim every row in 0..rows {
    every k in 0..lanes {
      has_scanned(
        addresses,
        k,
        addresses.size - lanes - block_steps,
        limit[row][k],
        best[row][k],
        best_block[row][k],
      )
    }
  }

  steps = addresses.size - lanes - block_steps
  for block in 0..steps by block_steps {
    invariant every row in 0..rows {
      every k in 0..lanes {
        has_scanned(addresses, k, block, limit[row][k], best[row][k], best_block[row][k])
      }
    }

    before = best
    for step in block..min(block + block_steps, steps) {
      invariant every row in 0..rows {
        every k in 0..lanes {
          best[row][k] == best_of(addresses, block + k, step + k, limit[row][k], before[row][k])
        }
      }

      take_step(addresses, step, limit, edit best)
    }

    spec end = min(block + block_steps, steps)
    spec noted = best_block
    note_block(u16(block), before, best, edit best_block)
    prove every row in 0..rows {
      every k in 0..lanes {
        has_scanned(addresses, k, end, limit[row][k], best[row][k], best_block[row][k])
      }
    } by {
      block_is_scanned(addresses, k, block, end, limit[row][k], before[row][k], noted[row][k])
    }
  }
}

inline fn take_step(addresses: [u16], step: Size, limit: Grid, edit best: Grid) {
  require step + lanes <= addresses.size
  claim every row in 0..rows {
    every k in 0..lanes {
      best[row][k] == max((old best)[row][k], rank(addresses[step + k], limit[row][k]))
    }
  }

  // The subtraction is meant to wrap. That ranks every address below the limit above all the
  // others, and keeps their order.
  for row in 0..rows {
    for k in 0..lanes {
      best[row][k] = max(best[row][k], addresses[step + k] -% limit[row][k])
    }
  }
}

inline fn note_block(block: u16, before: Grid, best: Grid, edit best_block: Grid) {
  claim every row in 0..rows {
    every k in 0..lanes {
      best_block[row][k]
        == if best[row][k] != before[row][k] { block } else { (old best_block)[row][k] }
    }
  }

  for row in 0..rows {
    for k in 0..lanes {
      best_block[row][k] = if best[row][k] != before[row][k] { block } else { best_block[row][k] }
    }
  }
}

inline fn owner_of(addresses: [u16], address: u16, from: Size, limit: ProofOnly<u16>) -> u16 {
  proved require has_margins(addresses)
    and addresses.size <= 1 << 15
    and is_located(addresses, limit, address, from)
  claim is_found(addresses, limit, result)

  if address == 0 { return no_string }
  u16(from + step_of(address, addresses[from..][..block_steps]) - lanes)
}

inline fn step_of(address: u16, block: [u16]) -> Int {
  require block.size == block_steps
  claim if block.has(address) { 0 <= result < block_steps and block[result] == address }

  // A mask is only vectorized if it's made from a row of bytes.
  var matches = [u8(0); block_steps]
  for step in 0..block_steps {
    matches[step] = if block[step] == address { 0xff } else { 0 }
  }

  masks.first_set_bit(masks.bitmask_x64(step => matches[step] >= 0x80))
}

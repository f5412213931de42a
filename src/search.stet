// The old collector. Nothing in a string says who owns it, or whether anyone does, so the only way
// to find the next string to move is to read every descriptor.
//
// The Sibyl-79 searches below the top of RAM, then below the string that it found, and so on. Each
// search depends only on where the strings were when the collection began, so the real computer
// makes all those searches first, side by side. Every one of them still reads every descriptor.
part of space

import masks

const lanes = 32                     // Searches in a vector.
const rows = 4                       // Vectors in a group.
const group_searches = lanes * rows  // Searches that go through the descriptors together.
const block_steps = 64               // Steps between notes of where each search's best was seen.
const no_string: u16 = 0xffff        // This is above every slot.

// With fewer searches than this, sharing them among cores costs more than it saves.
const min_shared_searches = 512

fn Space.collect_by_searching(edit self, edit work: Work) {
  next_down = search_below_each(@ram[..@descriptors * descriptor_bytes], u16(@ram.size))

  // Other cores wrote most of this, and it's about to be read in no order.
  for at in 0..next_down.size by lanes { next_down.prefetch(at) }

  var slot = next_down[@descriptors], searches: Size = 1
  @bottom = @ram.size
  while slot != no_string {
    end = @address(slot) + @length(slot)
    stretch = follow_searches(edit @ram, next_down, edit slot, end, @bottom - end)
    @pack(stretch, edit work)
    searches += stretch.strings
  }

  work.add(:start_search, searches)
  work.add(:read_descriptor, searches * @descriptors)
}

// Goes from each string to the one that its search found, as far as the first gap, and adds
// `distance` to the address in each descriptor. It leaves `slot` at the string below the gap.
fn follow_searches(
  edit ram: [u8],
  next_down: [u16],
  edit slot: u16,
  end: Size,
  distance: Size,
) -> Stretch {
  require end + distance <= ram.size <= max_ram_bytes

  var start: Size = end, strings: Size = 0, owner = slot
  while owner != no_string {
    at = Int(owner) * descriptor_bytes
    address = Int(ram.load_le16(at + 1))
    if address + ram[at] != start { break }
    ram.store_le16(at + 1, u16(address + distance))
    start = address
    strings += 1
    owner = next_down[owner]
  }

  slot = owner
  Stretch { start, end, strings }
}

// For each slot, returns the owner of the highest string below that slot's own, or `no_string`. The
// item after the last slot's is the owner of the highest string below `top`.
fn search_below_each(table: [u8], top: u16) -> List<u16> {
  descriptors = table.size / descriptor_bytes

  // The margins have address 0, as empty strings do, and so are never found.
  var addresses = List.filled(lanes + descriptors + lanes + block_steps, u16(0))
  read_addresses(table, edit addresses[lanes..lanes + descriptors])

  var searches = List.filled((descriptors + 1).round_up(group_searches), u16(0))
  searches[..descriptors].copy_from(addresses[lanes..lanes + descriptors])
  searches[descriptors] = top
  if searches.size < min_shared_searches {
    for first in 0..searches.size by group_searches {
      search_group(addresses, edit searches[first..first + group_searches])
    }
  } else {
    searches.parallel_chunks(group_searches, (_, edit group) => search_group(addresses, edit group))
  }

  searches
}

simd fn read_addresses(table: [u8], edit addresses: [u16]) {
  require table.size >= addresses.size * descriptor_bytes

  for slot in 0..addresses.size {
    addresses[slot] = table.load_le16(slot * descriptor_bytes + 1)
  }
}

// Replaces each limit with the owner of the highest string below it. Most of the real running time
// is spent here. Each lane is one search, and at each step lane k reads `addresses[step + k]`,
// so the table slides past all of the lanes with no shuffling.
simd fn search_group(addresses: [u16], edit searches: [u16]) {
  require searches.size == group_searches, lanes + block_steps <= addresses.size <= 1 << 15

  // Nothing searches below an empty string.
  if searches.all(limit => limit == 0) { return searches.fill(no_string) }

  var limit = [[u16(0); lanes]; rows], best = copy limit, best_block = copy limit
  for row in 0..rows {
    for k in 0..lanes { limit[row][k] = searches[row * lanes + k] }
  }

  steps = addresses.size - lanes - block_steps
  for block in 0..steps by block_steps {
    before = best
    for step in block..min(block + block_steps, steps) {
      // The subtraction is meant to wrap. That ranks every address below the limit above all the
      // others, and keeps their order.
      for row in 0..rows {
        for k in 0..lanes {
          best[row][k] = max(best[row][k], addresses[step + k] -% limit[row][k])
        }
      }
    }

    for row in 0..rows {
      for k in 0..lanes {
        best_block[row][k] = if best[row][k] != before[row][k] {
          u16(block)
        } else {
          best_block[row][k]
        }
      }
    }
  }

  var found = [u16(0); group_searches], read_from = [u16(0); group_searches]
  for row in 0..rows {
    for k in 0..lanes {
      address = best[row][k] +% limit[row][k]
      found[row * lanes + k] = if address < limit[row][k] { address } else { 0 }
      read_from[row * lanes + k] = best_block[row][k] + u16(k)
    }
  }

  for search, address in found {
    from = Int(read_from[search])
    searches[search] = if address == 0 {
      no_string
    } else {
      u16(from + step_of(address, addresses[from..][..block_steps]) - lanes)
    }
  }
}

inline fn step_of(address: u16, block: [u16]) -> Int {
  require block.size == block_steps

  // A mask is only vectorized if it's made from a row of bytes.
  var matches = [u8(0); block_steps]
  for step in 0..block_steps {
    matches[step] = if block[step] == address { 0xff } else { 0 }
  }

  masks.first_set_bit(masks.bitmask_x64(step => matches[step] >= 0x80))
}

// Why the searches in search.stet find what plain ones would.
part of space

spec fn has_margins(addresses: [u16]) -> Bool {
  addresses.size >= 2 * lanes + block_steps and every at in 0..addresses.size {
    lanes <= at < addresses.size - lanes - block_steps or addresses[at] == 0
  }
}

// This is what the subtraction that wraps gives.
spec fn rank(address: Int, limit: Int) -> Int {
  if address < limit { address - limit + 65_536 } else { address - limit }
}

// The best rank that a lane has once it has read `addresses[from..to]`, if it had `before`.
spec fn best_of(addresses: [u16], from: Int, to: Int, limit: Int, before: Int) -> Int {
  decreases max(to - from, 0)

  if to <= from { return before }
  max(best_of(addresses, from, to - 1, limit, before), rank(addresses.get(to - 1) else 0, limit))
}

// After this many steps, lane k has seen no better rank than `best`, and saw that in the block.
spec fn has_scanned(
  addresses: [u16],
  k: Int,
  steps: Int,
  limit: Int,
  best: Int,
  block: Int,
) -> Bool {
  opaque

  k >= 0
    and k + steps <= addresses.size
    and 0 <= block <= steps
    and (every at in k..k + steps { rank(addresses[at], limit) <= best })
    and (best == 0 or any at in block + k..min(block + block_steps, steps) + k {
      rank(addresses[at], limit) == best
    })
}

proof fn block_is_scanned(
  addresses: [u16],
  k: Int,
  block: Int,
  end: Int,
  limit: Int,
  before: Int,
  noted: Int,
) {
  spec best = best_of(addresses, block + k, end + k, limit, before)

  require has_scanned(addresses, k, block, limit, before, noted)
  require block <= end <= block + block_steps, end + k <= addresses.size

  claim has_scanned(addresses, k, end, limit, best, if best != before { block } else { noted })
}

spec fn is_highest(addresses: [u16], limit: Int, highest: Int) -> Bool {
  (highest == 0 or 0 < highest < limit)
    and every at in 0..addresses.size { not highest < addresses[at] < limit }
}

// A search has found its address, or 0 if there's none, and a block's steps that it's among.
spec fn is_located(addresses: [u16], limit: Int, address: Int, from: Int) -> Bool {
  opaque

  is_highest(addresses, limit, address)
    and (address == 0
      or (0 <= from <= addresses.size - block_steps
        and any at in from..from + block_steps { addresses[at] == address }))
}

// This is `is_next_down`, of a list of addresses with its margins.
spec fn is_found(addresses: [u16], limit: Int, owner: Int) -> Bool {
  opaque

  if owner == no_string { return is_highest(addresses, limit, 0) }
  addresses.get(lanes + owner) is some(address)
    and address > 0
    and is_highest(addresses, limit, address)
}

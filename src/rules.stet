// What the claims about a Space mean, in terms of the bytes in its RAM. None of this runs, and it
// calls none of the code that it describes.
part of space

spec fn byte_at(ram: [u8], at: Int) -> Int { ram.get(at) else 0 }

spec fn word_in(ram: [u8], at: Int) -> Int { byte_at(ram, at) + 256 * byte_at(ram, at + 1) }

spec fn address_in(ram: [u8], slot: Int) -> Int { word_in(ram, 3 * slot + 1) }

// The memory map of the Sibyl-79, and the formats of the things in it.
//
//   $0000  descriptors   3 bytes each: the string's length, then its address, low byte first
//          free space
//          strings       live and dead ones mixed, growing down toward the descriptors
//   $FF00  devices       never any RAM here, which leaves $FF free to be the dead marker
//
// An empty string takes no space, and has address 0. With back-links, every other string is
// followed by a trailer of two bytes:
//
//   H E R O N  low  high   a live string, and the address of the descriptor that owns it
//   H E R O N   5   $FF    a dead string, its length, and the dead marker
//
// A CUT of one byte leaves no room for a dead string's trailer, so that byte becomes a filler,
// which is a trailer of one byte that has no string:
//
//   H E R O  low  high  $FE

pub const max_ram_bytes = 0xff00
pub const descriptor_bytes = 3
pub const max_descriptors = max_ram_bytes / descriptor_bytes
pub const max_string_bytes = 255
pub const dead_marker = 0xff

// Any other byte can end a back-link. This one does so least often: only in the last page of RAM.
pub const filler = 0xfe

pub table Design | trailer_bytes: Size {
  searched       | 0
  linked         | 2
}

// A position in the table of descriptors.
pub type Slot = Int where 0 <= it < max_descriptors

// An address in RAM. A back-link holds its descriptor's.
pub type Address = Int where 0 <= it < max_ram_bytes

pub fn fits_in_ram(descriptors: Size, space_bytes: Size) -> Bool {
  descriptors * descriptor_bytes + space_bytes <= max_ram_bytes
}

expect fits_in_ram(10, 0xff00 - 30) and not fits_in_ram(10, 0xff00 - 29)

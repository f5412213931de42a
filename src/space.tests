fn Space.append(edit self, slot: Slot, text: Str) {
  var work = Work()
  @join(slot, :literal(copy text.bytes), edit work)
}

test "the old design packs strings with nothing between them" {
  var space = Space(:searched, 2, 8)
  space.append(0, "OWL")
  space.append(1, "KEY")
  expect space.ram == concat([[3, 11, 0], [3, 8, 0], [0, 0], "KEY", "OWL"])
  expect space.free_bytes() == 2 and space.has_room(2) and not space.has_room(3)
}

test "the new design follows a string with its back-link, and then with a dead marker" {
  var space = Space(:linked, 2, 11)
  space.append(1, "OWL")
  expect space.ram[12..] == concat(["OWL", [3, 0]])
  expect space.has_room(4) and not space.has_room(5)

  space.append(1, "S")
  expect space.ram == concat([[0, 0, 0], [4, 6, 0], "OWLS", [3, 0], "OWL", [3, 0xff]])
}

test "handing a string over relinks it, and kills the one that it replaces" {
  var space = Space(:linked, 2, 10), work = Work()
  space.append(0, "OWL")
  space.append(1, "KEY")
  space.hand_over(1, 0, edit work)
  expect space.ram == concat([[3, 6, 0], [0, 0, 0], "KEY", [0, 0], "OWL", [3, 0xff]])
  expect work.count(:write_trailer) == 2 and work.count(:copy_byte) == 0
}

test "a string can be joined to itself" {
  var space = Space(each(Design.all), 1, 20), work = Work()
  space.append(0, "HA")
  space.join(0, :string(0), edit work)
  expect space.text(0) == "HAHA" and work.count(:copy_byte) == 4
}

// Leaves KEY, a dead OWL, OWLS and MOON in RAM, from the top down. Slot 3 stays empty.
fn littered(design: Design) -> Space {
  var space = Space(design, 4, 30)
  space.append(2, "KEY")
  space.append(0, "OWL")
  space.append(0, "S")
  space.append(1, "MOON")
  space
}

test "the old collector reads every descriptor for each string, and once more to finish" {
  var space = littered(:searched), work = Work()
  space.collect_by_searching(edit work)
  expect space.ram[space.bottom..] == "MOONOWLSKEY"
  expect space.text(0) == "OWLS" and space.text(1) == "MOON" and space.text(2) == "KEY"
  expect work.count(:start_search) == 4 and work.count(:read_descriptor) == 4 * 4

  // KEY was in place already.
  expect work.count(:move_string) == 2 and work.count(:copy_byte) == 8
}

test "the vector search agrees with a plain one" (addresses: List<u16>, limit: u16) {
  table = addresses.flat_map(address => concat([[1], address.le_bytes()]))
  highest = addresses.filter(address => 0 < address < limit).max()
  expect highest_string_below(table, limit).map(slot => addresses[slot]) == highest
}

test "the search reaches the last slot of the largest table" {
  var table = List.filled(max_ram_bytes, u8(0))
  table.store_le16(max_ram_bytes - 2, 0xfeff)
  expect highest_string_below(table, 0xff00) == layout.max_descriptors - 1
  expect highest_string_below(table, 0xfeff) is none
}

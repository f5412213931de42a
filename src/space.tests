import random

fn Space.append(edit self, slot: Slot, text: Str) {
  var work = Work()
  @join(slot, Part.of(text.bytes), edit work)
}

test "the old design packs strings with nothing between them" {
  var space = Space(:searched, 2, 8)
  space.append(0, "OWL")
  space.append(1, "KEY")
  expect space.ram == concat([[3, 11, 0], [3, 8, 0], [0, 0], "KEY", "OWL"])
  expect space.free_bytes() == 2 and space.has_room(2) and not space.has_room(3)
}

test "the new design follows a string with its back-link, and then with a dead marker" {
  var space = Space(:linked, 2, 11)
  space.append(1, "OWL")
  expect space.ram[12..] == concat(["OWL", [3, 0]])
  expect space.has_room(4) and not space.has_room(5)

  space.append(1, "S")
  expect space.ram == concat([[0, 0, 0], [4, 6, 0], "OWLS", [3, 0], "OWL", [3, 0xff]])
}

test "each kind of trailer has the bytes that the map shows, and is read back" {
  (trailer, bytes) = each<(Trailer, [u8; 2])>(
    (:live(0x333), [0x33, 0x03]),
    (:dead(5), [5, 0xff]),
    (:filler, [0, 0xfe]),
  )

  var ram = List.filled(1000, u8(0))
  trailer.write(edit ram, 1000)
  expect ram[998..] == bytes and Trailer.read(ram, 300, 1000) == trailer
}

test "the last descriptor's back-link isn't read as a dead marker" {
  var ram = List.filled(layout.max_ram_bytes, u8(0))
  ram[0xfefd..].copy_from([1, 9, 0])
  ram[10..12].copy_from([0xfd, 0xfe])
  expect Trailer.read(ram, layout.max_descriptors, 12)
    == :live((layout.max_descriptors - 1) * descriptor_bytes)
}

test "handing a string over relinks it, and kills the one that it replaces" {
  var space = Space(:linked, 2, 10), work = Work()
  space.append(0, "OWL")
  space.append(1, "KEY")
  space.hand_over(1, 0, edit work)
  expect space.ram == concat([[3, 6, 0], [0, 0, 0], "KEY", [0, 0], "OWL", [3, 0xff]])
  expect work.count(:write_trailer) == 2 and work.count(:copy_byte) == 0
}

test "a string can be joined to itself" {
  var space = Space(each(Design.all), 1, 20), work = Work()
  space.append(0, "HA")
  space.join(0, :string(0), edit work)
  expect space.text(0) == "HAHA" and work.count(:copy_byte) == 4
}

test "without links, a cut only changes the descriptor's length" {
  var space = Space(:searched, 1, 5), work = Work()
  space.append(0, "HERON")
  space.cut(0, 3, edit work)
  expect space.ram == concat([[3, 3, 0], "HERON"]) and work.cycles() == 250
}

test "with links, a cut writes a new back-link, and marks the rest as dead however small it is" {
  (keep, bytes, trailers) = each(
    (0, concat(["HERON", [5, 0xff]]), 1),
    (1, concat(["H", [3, 0], "ON", [2, 0xff]]), 2),
    (2, concat(["HE", [3, 0], "N", [1, 0xff]]), 2),
    (3, concat(["HER", [3, 0], [0, 0xff]]), 2),
    (4, concat(["HERO", [3, 0], [0xfe]]), 2),
    (5, concat(["HERON", [3, 0]]), 0),
    (256, concat(["HERON", [3, 0]]), 0),
  )

  var space = Space(:linked, 2, 7), work = Work()
  space.append(1, "HERON")
  space.cut(1, keep, edit work)
  expect space.ram[6..] == bytes and space.text(1) == "HERON".first_bytes(keep)
  expect space.is_sound() and work.cycles() == 250 + 24 * trailers
}

// Leaves KEY, a dead OWL, OWLS and MOON in RAM, from the top down. Slot 3 stays empty.
fn littered(design: Design) -> Space {
  var space = Space(design, 4, 30)
  space.append(2, "KEY")
  space.append(0, "OWL")
  space.append(0, "S")
  space.append(1, "MOON")
  space
}

expect littered(:searched).usage()
  == Usage { strings: 3, text_bytes: 11, link_bytes: 0, spare_bytes: 19 }

expect littered(:linked).usage()
  == Usage { strings: 3, text_bytes: 11, link_bytes: 6, spare_bytes: 13 }

test "with links, a dump shows each string and its trailer" {
  space = littered(:linked)
  expect space.dump().map(row => (row.address, copy row.bytes, row.content)) == [
    (37, concat(["KEY", [6, 0]]), :live(2)),
    (32, concat(["OWL", [3, 0xff]]), :dead),
    (26, concat(["OWLS", [0, 0]]), :live(0)),
    (20, concat(["MOON", [3, 0]]), :live(1)),
    (12, List.filled(8, u8(0)), :free),
  ]
}

test "without links, a dump shows each run of garbage as one row, even beside the free space" {
  var space = littered(:searched), work = Work()
  for slot in 1..=2 { space.release(slot, edit work) }
  expect space.dump().map(row => (row.address, row.bytes.size, row.content))
    == [(36, 6, :garbage), (32, 4, :live(0)), (28, 4, :garbage), (12, 16, :free)]
}

test "a dump ends with the free space, even if there's none" {
  space = Space(each(Design.all), 1, 0)
  expect space.dump() == [Row { address: 3, bytes: [], content: :free }]
}

test "the old collector reads every descriptor for each string, and once more to finish" {
  var space = littered(:searched)
  work = space.collect()
  expect space.ram[space.bottom..] == "MOONOWLSKEY"
  expect space.text(0) == "OWLS" and space.text(1) == "MOON" and space.text(2) == "KEY"
  expect work.count(:start_search) == 4 and work.count(:read_descriptor) == 4 * 4

  // KEY was in place already.
  expect work.count(:move_string) == 2 and work.count(:copy_byte) == 8
}

// The owner of the string with the highest address below the limit. Empty strings have address 0.
fn plain_search(table: [u8], limit: Int) -> Int? {
  var best = 0, owner: Int? = none
  for slot in 0..table.size / 3 {
    address = Int(table.load_le16(slot * 3 + 1))
    if best < address < limit { (best, owner) = (address, slot) }
  }

  owner
}

test "the vector searches agree with plain ones" (addresses: List<u16>, top: u16) {
  table = addresses.flat_map(address => concat([[1], address.le_bytes()]))
  owners = search_below_each(table, top)
  for search, limit in addresses + [top] {
    expect Int(owners[search]) == (plain_search(table, limit) else no_string)
  }
}

test "the searches reach the last slot of the largest table" {
  last = layout.max_descriptors - 1
  var table = List.filled(layout.max_ram_bytes, u8(0))
  table.store_le16(layout.max_ram_bytes - 2, 0xfeff)
  owners = search_below_each(table, 0xff00)
  expect owners[last + 1] == last and owners[last] == no_string
}

test "the new collector reads each trailer once, and only the descriptors that they lead to" {
  var space = littered(:linked)
  work = space.collect()
  expect space.ram[space.bottom..] == concat(["MOON", [3, 0], "OWLS", [0, 0], "KEY", [6, 0]])
  expect space.text(0) == "OWLS" and space.text(1) == "MOON" and space.text(2) == "KEY"
  expect work.count(:read_trailer) == 4 and work.count(:read_descriptor) == 3
  expect work.count(:start_search) == 0
  expect work.count(:move_string) == 2 and work.count(:copy_byte) == 12
}

// Leaves a filler at the top of RAM, and the slot's OWL below it.
fn below_filler(descriptors: Size, slot: Slot) -> Space {
  var space = Space(:linked, descriptors, 12)
  space.bottom -= 1
  space.ram[space.bottom] = 0xfe
  space.append(slot, "OWL")
  space
}

test "a filler is one byte of garbage to the audit, the dump and the sweep" {
  var space = below_filler(2, 1)
  expect space.is_sound()
  expect space.dump().map(row => (row.address, row.bytes.size, row.content))
    == [(17, 1, :filler), (12, 5, :live(1)), (6, 6, :free)]

  work = space.collect()
  expect space.ram[space.bottom..] == concat(["OWL", [3, 0]]) and space.text(1) == "OWL"
  expect work.count(:read_trailer) == 2 and work.count(:read_descriptor) == 1
}

test "a filler that looks like a back-link is told from a true one by the descriptor" {
  // OWL's link is $0102, so its high byte and the filler spell $FE01. So does EEL's link.
  (owl, eel) = (0x0102 / 3, 0xfe01 / 3)
  var space = below_filler(eel + 1, owl)
  space.append(eel, "EEL")
  expect space.ram[space.bottom..] == concat(["EEL", [1, 0xfe], "OWL", [2, 1], [0xfe]])
  expect space.is_sound() and space.plain_is_sound()
  expect space.dump().map(row => row.content) == [:filler, :live(owl), :live(eel), :free]

  var plain = copy space
  work = space.collect()
  expect space.text(owl) == "OWL" and space.text(eel) == "EEL" and space.free_bytes() == 2
  expect work.count(:read_trailer) == 3 and work.count(:read_descriptor) == 3
  expect work == plain.plain_collect() and space == plain
}

test "a space of no bytes can be collected" {
  var space = Space(each(Design.all), 1, 0)
  expect space.collect().count(:move_string) == 0 and space.free_bytes() == 0
}

test "the audit notices any damage to a trailer or a descriptor" {
  var space = littered(:linked)
  expect space.is_sound()

  // These are the 12 bytes of descriptors, and the trailers of MOON, OWLS, the dead OWL and KEY.
  space.ram[each(0, 1, 2, 3, 4, 5, 6, 7, 8, 9, 10, 11, 24, 25, 30, 31, 35, 36, 40, 41)] ^= 1
  expect not space.is_sound()
}

test "the audit notices strings that overlap" {
  var space = littered(:searched)
  expect space.is_sound()
  space.set_descriptor(3, space.address(1), each(2, 4, 5))
  expect not space.is_sound()
}

// Points the slot's back-link at the next descriptor, and leaves every string as it was.
pub fn misdirect_link(edit space: Space, slot: Slot) {
  space.ram.store_le16(space.address(slot) + space.length(slot), u16((slot + 1) * 3))
}

// The audit written plainly, with a map.
fn Space.plain_is_sound(self) -> Bool {
  if not @descriptors * 3 <= @bottom <= @ram.size <= 0xff00 { return false }

  var owners = Map<Int, Int>()  // From each live string's end to the address of its descriptor.
  for at in 0..@descriptors * 3 by 3 {
    length = Int(@ram[at])
    address = Int(@ram[at + 1]) + 256 * Int(@ram[at + 2])
    if (length == 0) != (address == 0) or owners.has(address + length) { return false }
    if length > 0 { owners[address + length] = at }
  }

  // A walk from the top has to meet every live string, and end exactly at the bottom.
  is_linked = @design is :linked
  var end: Int = @ram.size
  while end > @bottom {
    if is_linked and @ram[end - 1] == 0xfe and not owners.has(end - 2) {
      end -= 1
      if end == @bottom { return false }  // A filler lies above the string that it was cut from.
      continue
    }

    if is_linked { end -= 2 }
    if end <= @bottom { return false }
    if owners.swap_remove(end) is some(at) {
      if is_linked and Int(@ram[end]) + 256 * Int(@ram[end + 1]) != at { return false }
      end -= @ram[at]
    } else if is_linked {
      if @ram[end + 1] != 0xff { return false }
      end -= @ram[end]
    } else {
      end -= 1
    }
  }

  end == @bottom and owners.is_empty()
}

test "the audit agrees with a plain one, whatever one byte is changed to" {
  space = littered(each(Design.all))
  for at in 0..space.ram.size {
    var damaged = copy space
    for byte in 0..256 {
      damaged.ram[at] = u8(byte)
      expect damaged.is_sound() == damaged.plain_is_sound()
    }
  }
}

test "the audit agrees with a plain one after several changes" (
  design: Design,
  changes: List<(u8, u8)>,
) {
  var space = littered(design)
  for (at, byte) in changes {
    space.ram[at % space.ram.size] = byte % 48
    expect space.is_sound() == space.plain_is_sound()
  }
}

type FewSlots = Int where 0 <= it < 4
type FewBytes = Int where 0 <= it <= 60
type Loss = Int where 0 <= it <= 4

// Strings made of these bytes look like back-links, fillers and dead markers.
table Decoy | byte: u8 {
  zero      | 0
  three     | 3
  filler    | 0xfe
  marker    | 0xff
}

type Action =
  | add_bytes(FewSlots, List<Decoy>)
  | add_string(FewSlots, FewSlots)
  | hand_over(FewSlots, FewSlots)
  | release(FewSlots)
  | cut(FewSlots, lost: Loss)
  | collect

fn Space.join_if_room(edit self, slot: Slot, part: Part) -> Bool {
  length = @joined_length(slot, part)
  if length == 0 or not @has_room(length) { return false }
  var work = Work()
  @join(slot, part, edit work)
  true
}

test "strings agree with plain lists, and links stay sound" (
  design: Design,
  space_bytes: FewBytes,
  actions: List<Action>,
) {
  var space = Space(design, 4, space_bytes), model = List.filled(4, List<u8>()), work = Work()
  for action in actions + [:collect] {
    match action {
      :add_bytes(slot, decoys) => {
        bytes = decoys.map(decoy => decoy.byte)
        if space.join_if_room(slot, Part.of(bytes)) { model[slot] += bytes }
      }
      :add_string(slot, source) => if space.join_if_room(slot, :string(source)) {
        model[slot] = model[slot] + model[source]
      }
      :hand_over(from, to) => if from != to {
        space.hand_over(from, to, edit work)
        model[to] = replace(edit model[from], [])
      }
      :release(slot) => {
        space.release(slot, edit work)
        model[slot] = []
      }
      :cut(slot, lost) => {
        keep = max(model[slot].size - lost, 0)
        space.cut(slot, keep, edit work)
        model[slot].truncate(keep)
      }
      :collect => {
        _ = space.collect()
        links = if design is :linked { 2 * model.count(text => text.size > 0) } else { 0 }
        expect space.free_bytes() == space_bytes - model.sum(text => text.size) - links
      }
    }

    expect space.is_sound()
    for slot, text in model { expect space.text(slot) == text }

    listed = space.dump()
    expect listed.reversed().flat_map(row => copy row.bytes) == space.ram[12..]
    for slot, text in model {
      expect listed.count(row => row.content == :live(slot)) == min(text.size, 1)
    }
  }
}

// The two collectors as the Sibyl-79 runs them, a string at a time.
fn Space.plain_collect(edit self) -> Work {
  var work = Work(), end: Int = @ram.size
  work.add(:start_collection)
  lowest = replace(edit @bottom, @ram.size)
  match @design {
    :searched => loop {
      work.add(:start_search)
      work.add(:read_descriptor, @descriptors)
      slot = plain_search(@ram[..@descriptors * 3], end) else break
      end = @address(slot)
      @plain_pack(slot, edit work)
    }
    :linked => while end > lowest {
      end -= 2
      work.add(:read_trailer)
      match Int(@ram.load_le16(end)) {
        0xff00..=0xffff => end -= @ram[end]
        owner if owner % 3 != 0 or owner >= @descriptors * 3 => end += 1
        owner if @address(owner / 3) + @length(owner / 3) != end => {
          work.add(:read_descriptor)
          end += 1
        }
        owner => {
          work.add(:read_descriptor)
          end -= @length(owner / 3)
          @plain_pack(owner / 3, edit work)
        }
      }
    }
  }

  work
}

fn Space.plain_pack(edit self, slot: Slot, edit work: Work) {
  size = @length(slot) + @design.trailer_bytes
  @bottom -= size
  if @bottom == @address(slot) { return }
  @ram.copy_items(@address(slot), @bottom, size)
  @set_descriptor(slot, @bottom, @length(slot))
  work.add(:move_string)
  work.add(:copy_byte, size)
}

fn check_collection(take space: Space) {
  var plain = copy space
  expect space.collect() == plain.plain_collect()
  expect space.bottom == plain.bottom and space.ram == plain.ram
}

// Puts strings of up to `longest` bytes in random slots, and then collects them both ways, with and
// without cutting some first.
fn check_against_plain(design: Design, descriptors: Size, joins: Size, longest: Size, seed: Int) {
  var space = Space(design, descriptors, layout.max_ram_bytes - descriptors * 3)
  var rng = random.new(seed), work = Work()
  for _ in 0..joins {
    slot = rng.below(descriptors)
    space.release(slot, edit work)
    _ = space.join_if_room(slot, Part.of(rng.bytes(rng.below(longest + 1))))
  }

  check_collection(space)
  for _ in 0..joins {
    slot = rng.below(descriptors)
    space.cut(slot, max(space.length(slot) - rng.below(4), 0), edit work)
  }

  check_collection(space)
}

test "the collectors leave the same RAM and count the same work as plain ones" (
  design: Design,
  last_slot: u8,
  joins: u8,
  longest: u8,
  seed: Int,
) {
  check_against_plain(design, Int(last_slot) + 1, joins, longest, seed)
}

test "the collectors match plain ones on either side of a vector, a group, and sharing among cores" {
  descriptors = each(1, 31, 32, 33, 63, 64, 65, 127, 128, 129, 383, 384, 385, 1000)
  check_against_plain(each(Design.all), descriptors, 3 * descriptors, 60, descriptors)
}

// The descriptors and strings in one machine's RAM. layout.stet has the map.
part audit, costs, dump, rules, search, short_let, sweep, trailer
part proofs/changes, proofs/dump, proofs/packing, proofs/search, proofs/short_let, proofs/tally

import ./cycles { Step, Work }
import ./layout {
  Address, Design, Slot, dead_marker, descriptor_bytes, max_ram_bytes, max_string_bytes,
}

pub type Space {
  pub readonly design: Design,
  pub readonly descriptors: Size,
  ram: List<u8>,
  bottom: Size,  // The address of the lowest string. All below it is free, down to the descriptors.
  garbage: ProofOnly<List<Span>> = proof_only([]),  // Where the dead strings are.
}

// This leaves out only the field that code can't read.
Space is Equal {
  fn equals(self, other: Space) -> Bool {
    (@design, @descriptors, @bottom) == (other.design, other.descriptors, other.bottom)
      and @ram == other.ram
  }
}

// Something that can be joined to a string: a literal in the program, or another string in RAM.
// A literal is the last `length` bytes of `listing`, which may have more of the program before it.
pub type Part = literal(listing: [u8], length: Size) | string(Slot)

pub fn Part.of(bytes: [u8]) -> Part { :literal(bytes, bytes.size) }

// What the live strings take up. The spare bytes are the rest of the string space, free or garbage.
pub data Usage { strings: Int, text_bytes: Int, link_bytes: Int, spare_bytes: Int }

// Every descriptor starts with an empty string.
pub fn Space.new(design: Design, descriptors: Size, space_bytes: Size) -> Space {
  require layout.fits_in_ram(descriptors, space_bytes)
  claim result.is_laid_out() and result.design == design and result.descriptors == descriptors
  claim result.capacity() == space_bytes
  claim every slot in 0..descriptors { result.string(slot).is_empty() }

  size = descriptors * descriptor_bytes + space_bytes
  Space { design, descriptors, ram: List.filled(size, u8(0)), bottom: size }
}

pub inline fn Space.text(self, slot: Slot) -> [u8] {
  claim result == @string(slot)

  @ram[@address(slot)..][..@length(slot)]
}

pub inline fn Space.bytes_of(self, part: Part) -> [u8] {
  claim @has_part(part) and result == @meaning(part)

  match part {
    :literal(listing, length) => listing[listing.size - length..]
    :string(slot) => @text(slot)
  }
}

pub inline fn Space.joined_length(self, slot: Slot, part: Part) -> Size {
  @length(slot) + @bytes_of(part).size
}

// This leaves out the garbage that a collection would free.
pub fn Space.free_bytes(self) -> Int { @bottom - @descriptors * descriptor_bytes }

pub fn Space.has_room(self, length: Size) -> Bool {
  length + @design.trailer_bytes <= @free_bytes()
}

pub fn Space.usage(self) -> Usage {
  spec slots = range_list(0, @descriptors)
  claim result.strings == slots.count(slot => length_in(@ram, slot) > 0)
  claim result.text_bytes == slots.sum(slot => length_in(@ram, slot))
  claim result.link_bytes == if @design is :linked { 2 * result.strings } else { 0 }
  claim result.text_bytes + result.link_bytes + result.spare_bytes == @capacity()

  var strings = 0, text_bytes = 0
  for slot in 0..@descriptors {
    if @length(slot) > 0 { strings += 1 }
    text_bytes += @length(slot)
  }

  link_bytes = strings * @design.trailer_bytes
  space_bytes = @ram.size - @descriptors * descriptor_bytes
  Usage { strings, text_bytes, link_bytes, spare_bytes: space_bytes - text_bytes - link_bytes }
}

// Gives the slot a new string, which is its old one followed by the part. The part may be the
// slot's own string. Addresses are read here, after any collection that made the room.
pub fn Space.join(edit self, slot: Slot, part: Part, edit work: Work) {
  require 1 <= @joined_length(slot, part) <= max_string_bytes
  require @has_room(@joined_length(slot, part))
  proved require @is_laid_out() and slot < @descriptors and @has_part(part)
  claim never panics except [Work.add]
  claim @is_laid_out() and @changes_only(old self, slot)
  claim @string(slot) == (old self).string(slot) + (old self).meaning(part)
  claim @free_bytes() == (old self).free_bytes() - footprint(@design, @string(slot).size)
  claim work.has_added(
    old work,
    operations: 0,
    bytes: @string(slot).size,
    trailers: trailers_for(@design, (old self).string(slot).size) + trailers_for(@design, 1),
  )

  proof slot_is_placed(self, slot)
  proof if part is :string(source) { slot_is_placed(self, source) }
  left = @length(slot)
  length = @joined_length(slot, part)
  address = @bottom - @design.trailer_bytes - length
  @ram.copy_items(@address(slot), address, left)
  prove @differs_in_free_space(old self)
  proof free_space_is_unused(old self, self)
  match part {
    :literal(listing, size) =>
      @ram[address + left..address + length].copy_from(listing[listing.size - size..])
    :string(source) => @ram.copy_items(@address(source), address + left, @length(source))
  }

  proof free_space_is_unused(old self, self)
  prove @ram[address..address + length] == (old self).string(slot) + (old self).meaning(part)
  work.add(:copy_byte, length)
  @adopt(slot, address, length, proof_only([]), edit work)
}

// Gives the slot a string that has been written in the free space, in place of its old one. All
// that's between that and the bottom has to be `abandoned` strings.
inline fn Space.adopt(
  edit self,
  slot: Slot,
  address: Size,
  length: Size,
  abandoned: ProofOnly<List<Span>>,
  edit work: Work,
) {
  proved require @is_laid_out() and slot < @descriptors
  proved require 1 <= length <= max_string_bytes and 3 * @descriptors <= address
  proved require is_litter(@design, @ram, address + footprint(@design, length), @bottom, abandoned)
  claim @is_laid_out() and @changes_only(old self, slot) and @bottom == address
  claim @string(slot) == bytes_in(old @ram, address, address + length)
  claim work.has_added(
    old work,
    operations: 0,
    bytes: 0,
    trailers: trailers_for(@design, (old self).string(slot).size) + trailers_for(@design, length),
  )

  @release(slot, edit work)
  spec released = self
  @bottom = address
  @garbage = proof_only(@garbage + abandoned)
  @bind(slot, address, length, edit work)
  proof adopting_keeps_layout(released, self, slot, length, abandoned)
}

// Passes a string from one descriptor to another without copying it, and leaves the first empty.
pub fn Space.hand_over(edit self, from: Slot, to: Slot, edit work: Work) {
  require from != to
  proved require @is_laid_out() and from < @descriptors and to < @descriptors
  claim never panics except [Work.add]
  claim @is_laid_out() and @has_shape_of(old self) and @free_bytes() == (old self).free_bytes()
  claim @string(to) == (old self).string(from) and @string(from).is_empty()
  claim every slot in 0..@descriptors {
    slot == from or slot == to or @string(slot) == (old self).string(slot)
  }

  claim work.has_added(
    old work,
    operations: 0,
    bytes: 0,
    trailers: trailers_for(@design, (old self).string(to).size)
      + trailers_for(@design, @string(to).size),
  )

  @release(to, edit work)
  proof slot_is_placed(self, from)
  if @length(from) == 0 { return }
  spec released = self
  @bind(to, @address(from), @length(from), edit work)
  @set_descriptor(from, 0, 0)
  proof handing_over_keeps_layout(released, self, from, to)
}

// Empties a slot. Its string stays in RAM as garbage until the next collection.
pub fn Space.release(edit self, slot: Slot, edit work: Work) {
  proved require @is_laid_out() and slot < @descriptors
  claim never panics except [Work.add]
  claim @is_laid_out() and @changes_only(old self, slot) and @string(slot).is_empty()
  claim @bottom == old @bottom and is_same_between(@ram, old @ram, 3 * @descriptors, @bottom)
  claim work.has_added(
    old work,
    operations: 0,
    bytes: 0,
    trailers: trailers_for(@design, (old self).string(slot).size),
  )

  if @length(slot) == 0 { return }
  @garbage = proof_only(@garbage + [@span(slot)])
  @write_trailer(slot, :dead(u8(@length(slot))), edit work)
  @set_descriptor(slot, 0, 0)
  proof releasing_keeps_layout(old self, self, slot)
}

// Shortens the slot's string where it lies, if it has over `keep` bytes. The rest becomes garbage.
pub fn Space.cut(edit self, slot: Slot, keep: Size, edit work: Work) {
  proved require @is_laid_out() and slot < @descriptors
  claim never panics except [Work.add]
  claim @is_laid_out() and @is_cut_from(old self, slot, keep)
  claim @free_bytes() == (old self).free_bytes()
  claim (old self).is_cost_of_cut(slot, keep, old work, work)

  proof slot_is_placed(self, slot)
  work.add(:start_operation)
  if @length(slot) <= keep { return }
  if keep == 0 { return @release(slot, edit work) }

  lost = @length(slot) - keep
  end = @address(slot) + @length(slot) + @design.trailer_bytes
  @garbage = proof_only(@garbage + [Span { start: end - lost, end }])
  @mark_as_garbage(end, lost, edit work)
  @bind(slot, @address(slot), keep, edit work)
  proof cutting_keeps_layout(old self, self, slot, keep)
}

// Makes the `size` bytes below `end` into a dead string, trailer and all, or a filler if only that
// will fit.
inline fn Space.mark_as_garbage(edit self, end: Size, size: Size, edit work: Work) {
  if @design is :searched { return }
  trailer: Trailer = if size == 1 { :filler } else { :dead(u8(size - trailer_bytes)) }
  trailer.write(edit @ram, end)
  work.add(:write_trailer)
}

// Packs the live strings against the top of RAM, and returns the work that it took.
pub fn Space.collect(edit self) -> Work {
  proved require @is_laid_out()
  claim @is_laid_out()
  claim never panics except [Work.add]
  claim terminates

  // No live string changes, and all the garbage is freed.
  claim @changes_nothing(old self)
  claim @free_bytes() == @capacity() - (old self).live_bytes()

  // The work is what a collector that took one string at a time would do.
  claim every step in Step.all { result.count(step) == @steps_to_collect(old self, step) }

  // The audit, which reads RAM in its own way, agrees.
  tested claim if (old self).is_sound() {
    @is_sound() and every slot in 0..@descriptors { @text(slot) == (old self).text(slot) }
  }

  var work = Work()
  work.add(:start_collection)
  match @design {
    :searched => @collect_by_searching(edit work)
    :linked => @collect_by_sweeping(edit work)
  }

  @garbage = proof_only([])
  proof packing_keeps_layout(old self, self)
  proof tally_is_complete(old self, self)
  work
}

// Live strings that touch each other. They all have the same distance to go, so a collector mends
// their descriptors one by one, and then moves their bytes together.
data Stretch { start: Size, end: Size, strings: Size }

// Moves strings and their trailers up against those that this collection has already packed. Both
// collectors go from the top down, so this only ever overwrites garbage.
fn Space.pack(edit self, stretch: Stretch, was: ProofOnly<Space>, edit work: Work) {
  proved require was.is_laid_out() and @has_shape_of(was)
  proved require is_ready(was, @ram, stretch.start, stretch.end, @bottom - stretch.end)
  claim @has_shape_of(was) and is_packed(was, @ram, stretch.start, @bottom)
  claim every step in Step.all {
    work.count(step) - (old work).count(step) == match step {
      :move_string if old @bottom != stretch.end => stretch.strings
      :copy_byte if old @bottom != stretch.end => stretch.end - stretch.start
      else => 0
    }
  }

  size = stretch.end - stretch.start
  @bottom -= size
  if @bottom != stretch.start {
    @ram.copy_items(stretch.start, @bottom, size)
    work.add(:move_string, stretch.strings)
    work.add(:copy_byte, size)
  }

  proof stretch_is_packed(was, old @ram, @ram, stretch.start, stretch.end, @bottom - stretch.start)
}

inline fn Space.bind(edit self, slot: Slot, address: Size, length: Size, edit work: Work) {
  @set_descriptor(slot, address, length)
  @write_trailer(slot, :live(@descriptor_at(slot)), edit work)
}

inline fn Space.write_trailer(edit self, slot: Slot, trailer: Trailer, edit work: Work) {
  if @design is :searched { return }
  trailer.write(edit @ram, @address(slot) + @length(slot) + trailer_bytes)
  work.add(:write_trailer)
}

fn Space.length(self, slot: Slot) -> Size { @ram[@descriptor_at(slot)] }

fn Space.address(self, slot: Slot) -> Size { @ram.load_le16(@descriptor_at(slot) + 1) }

inline fn Space.set_descriptor(edit self, slot: Slot, address: Size, length: Size) {
  at = @descriptor_at(slot)
  @ram[at] = u8(length)
  @ram.store_le16(at + 1, u16(address))
}

fn Space.descriptor_at(self, slot: Slot) -> Size {
  require slot < @descriptors

  slot * descriptor_bytes
}

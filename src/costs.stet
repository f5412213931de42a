// What the claims about work mean: the steps that the Sibyl-79 would take, a join or a string at a
// time. None of this runs.
part of space

// Each part that isn't empty makes a new string. These are the lengths of those strings.
pub spec fn Space.made_by(self, parts: [Part], count: Int) -> [Int] {
  require 0 <= count <= parts.size

  if count == 0 { return [] }
  earlier = @made_by(parts, count - 1)
  if @meaning(parts[count - 1]).is_empty() {
    earlier
  } else {
    earlier + [@joined(parts[..count]).size]
  }
}

// The trailers that are written to link or to unlink a string of this length.
pub spec fn trailers_for(design: Design, length: Int) -> Int {
  if design is :linked and length > 0 { 1 } else { 0 }
}

// What a LET costs, apart from any collections, whichever way it's run. Each new string is copied,
// linked, and then either relinked or marked as dead. The variable's old one is marked as dead.
pub spec fn Space.is_cost_of_let(
  self,
  variable: Int,
  parts: [Part],
  before: Work,
  after: Work,
) -> Bool {
  made = @made_by(parts, parts.size)
  trailers = if @design is :linked { 2 * made.size + min(@string(variable).size, 1) } else { 0 }
  after.has_added(before, operations: parts.size, bytes: made.sum(), trailers: trailers)
}

// What a LET costs if it runs out after `done` joins. The next one is started, and each string that
// was made is linked and then marked as dead.
pub spec fn Space.is_cost_of_running_out(
  self,
  parts: [Part],
  done: Int,
  before: Work,
  after: Work,
) -> Bool {
  require 0 <= done < parts.size

  made = @made_by(parts, done)
  trailers = if @design is :linked { 2 * made.size } else { 0 }
  after.has_added(before, operations: done + 1, bytes: made.sum(), trailers: trailers)
}

// What a CUT costs. It's one operation, as a join is. If it cuts anything, that's marked as dead,
// and whatever is kept is linked.
pub spec fn Space.is_cost_of_cut(self, slot: Int, keep: Int, before: Work, after: Work) -> Bool {
  lost = @string(slot).size - keep
  trailers = if lost > 0 { trailers_for(@design, lost) + trailers_for(@design, keep) } else { 0 }
  after.has_added(before, operations: 1, bytes: 0, trailers: trailers)
}

// The free space that the joins of the first `count` parts use up.
pub spec fn Space.room_for(self, parts: [Part], count: Int) -> Int {
  require 0 <= count <= parts.size

  made = @made_by(parts, count)
  made.sum() + if @design is :linked { 2 * made.size } else { 0 }
}

pub spec data Progress { collections: Int, free_bytes: Int }

// Where a LET stands after `count` joins. A join collects once if its string doesn't fit, which
// leaves only the variables and the string so far.
pub spec fn Space.after_joins(self, parts: [Part], count: Int) -> Progress {
  require 0 <= count <= parts.size

  if count == 0 {
    return Progress { collections: 0, free_bytes: @free_bytes() }
  }

  earlier = @after_joins(parts, count - 1)
  if @meaning(parts[count - 1]).is_empty() { return earlier }
  next = footprint(@design, @joined(parts[..count]).size)
  if next <= earlier.free_bytes {
    return Progress { ..earlier, free_bytes: earlier.free_bytes - next }
  }

  so_far = footprint(@design, @joined(parts[..count - 1]).size)
  Progress {
    collections: earlier.collections + 1,
    free_bytes: @capacity() - @live_bytes() - so_far - next,
  }
}

// The steps that the Sibyl-79 takes, a string at a time, to collect `was` and leave this.
pub spec fn Space.steps_to_collect(self, was: Space, step: Step) -> Int {
  slots = range_list(0, @descriptors)
  live = slots.count(slot => length_in(was.ram, slot) > 0)
  is_linked = @design is :linked
  false_links = was.garbage.count(dead => was.looks_like_link(dead.end))
  match step {
    :start_collection => 1
    :start_search => if is_linked { 0 } else { live + 1 }
    :read_descriptor => if is_linked { live + false_links } else { (live + 1) * @descriptors }
    :read_trailer => if is_linked { live + was.garbage.size } else { 0 }
    :move_string => slots.count(slot => @bytes_moved(was, slot) > 0)
    :copy_byte => slots.sum(slot => @bytes_moved(was, slot))
    :start_operation | :write_trailer => 0
  }
}

// The two bytes below `end` spell a descriptor's address, so the sweep has to read that descriptor.
spec fn Space.looks_like_link(self, end: Int) -> Bool {
  word_in(@ram, end - 2) % 3 == 0 and word_in(@ram, end - 2) < 3 * @descriptors
}

spec fn Space.bytes_moved(self, was: Space, slot: Int) -> Int {
  if address_in(@ram, slot) == address_in(was.ram, slot) {
    0
  } else {
    footprint(@design, length_in(was.ram, slot))
  }
}

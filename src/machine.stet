// One Sibyl-79: its string variables, its LET statement, and a record of where its time went.
part let_rules

import ./cycles { Work }
import ./layout { Design, Slot, max_string_bytes }
import ./space { Part, Space, footprint, string_has_its_length, trailers_for }

pub type Error = out_of_space | string_too_long

// The collections so far.
pub type Pauses {
  pub readonly count: Size = 0,
  pub readonly total_cycles: Int = 0,
  pub readonly longest: Work = Work(),
  pub readonly latest: List<Int> = [],  // The cycles of each one that the latest LET or FRE caused.
}

pub type Machine {
  pub readonly space: Space,
  pub readonly pauses: Pauses = Pauses {},
  pub readonly other_work: Work = Work(),  // All the string work that isn't collection.
}
  // Between statements, RAM is laid out and no half-joined string is left.
  claim @space.is_laid_out() and @space.descriptors >= 1
  claim @space.string(@space.descriptors - 1).is_empty()

// A machine has a descriptor for each variable, and one for the string that LET is building.
fn descriptors_for(variables: Size) -> Size { variables + 1 }

// The string space that fits in RAM beside those descriptors. It's negative if they don't fit.
pub fn max_space_bytes(variables: Size) -> Int {
  layout.max_ram_bytes - descriptors_for(variables) * layout.descriptor_bytes
}

pub fn Machine.new(design: Design, variables: Size, space_bytes: Size) -> Machine {
  claim result.space.design == design and result.space.capacity() == space_bytes
  claim result.variables() == variables
  claim every variable in 0..variables { result.space.string(variable).is_empty() }

  Machine { space: Space(design, descriptors_for(variables), space_bytes) }
}

pub fn Machine.variables(self) -> Size { @space.descriptors - 1 }

// Runs LET variable$ = part + part + ...
//
// As in BASIC, each + makes a new string and abandons the last, so any of them may start a
// collection. The half-joined string survives that because it has a descriptor of its own, which
// the collectors treat like any other. The variable isn't touched until nothing more can fail.
pub fn Machine.let(edit self, variable: Slot, parts: [Part]) {
  spec was = old @space
  require variable < @variables()

  // By either path, a LET keeps the rules in let_rules.stet.
  claim if succeeds { @has_carried_out(old self, variable, parts) }
  claim if fails :string_too_long { @has_found_too_long(old self, parts) }
  claim if fails :out_of_space { @has_run_out(old self, parts) }
  claim @pauses.lists_those_since(old @pauses)

  proof space.joins_that_fit_never_collect(was, parts, parts.size)
  @pauses.latest.clear()
  if not @space.try_short_let(variable, parts, edit @other_work) {
    proof space.same_strings_join_alike(was, @space, parts)
    prove every done in 0..parts.size + 1 {
      @space.after_joins(parts, done) == was.after_joins(parts, done)
    }

    @let_join_by_join(variable, parts)
  }
}

fn Machine.let_join_by_join(edit self, variable: Slot, parts: [Part]) {
  spec was = old @space
  require parts.all(part => part is not :string(slot) or slot < @variables())
  require parts.all(part => part is not :literal(listing, length) or length <= listing.size)
  proved require variable < @variables()
  proved require @pauses.latest.is_empty()

  // Only a count of steps, cycles or pauses could overflow.
  claim never panics except [Work.add, Work.cycles, prelude.Slice.sum, Pauses.record]

  claim if succeeds { @has_carried_out(old self, variable, parts) }
  claim if fails :string_too_long { @has_found_too_long(old self, parts) }
  claim if fails :out_of_space { @has_run_out(old self, parts) }
  claim @pauses.lists_those_since(old @pauses)

  proof string_has_its_length(was, variable)
  scratch: Slot = @variables()
  for done, part in parts {
    invariant @space.is_laid_out() and @space.changes_only(was, scratch)
    invariant @space.string(scratch) == was.joined(parts[..done])
    invariant @other_work.has_added(
      old @other_work,
      operations: done,
      bytes: was.made_by(parts, done).sum(),
      trailers: if was.design is :linked {
        max(2 * was.made_by(parts, done).size - 1, 0)
      } else {
        0
      },
    )
    invariant was.made_by(parts, done).is_empty() == @space.string(scratch).is_empty()
    invariant if was.room_for(parts, done) <= was.free_bytes() {
      @pauses == old @pauses and @space.free_bytes() == was.free_bytes() - was.room_for(parts, done)
    } else {
      @pauses.count > old @pauses.count
    }

    invariant @pauses.latest.size == was.after_joins(parts, done).collections
    invariant @space.free_bytes() == was.after_joins(parts, done).free_bytes
    invariant @pauses.lists_those_since(old @pauses)

    proof space.one_more_part(was, parts, done)
    proof space.live_bytes_differ_at(was, @space, scratch)
    prove @space.meaning(part) == was.meaning(part)
    join_making_room(edit @space, scratch, part, edit @pauses, edit @other_work) catch e {
      prove e is :string_too_long or lacks_room(was, parts, done)
      prove was.joined(parts[..done + 1]).size <= was.joined(parts).size
      @space.release(scratch, edit @other_work)
      prove e is :string_too_long
        or @pauses.latest.size == was.after_joins(parts, done + 1).collections
      prove was.is_cost_of_running_out(parts, done, old @other_work, @other_work)
      fail e
    }
  }

  @space.hand_over(scratch, variable, edit @other_work)
}

// It takes the machine's fields, since a Machine never has a half-joined string.
fn join_making_room(
  edit space: Space,
  slot: Slot,
  part: Part,
  edit pauses: Pauses,
  edit work: Work,
) {
  spec joined = (old space).string(slot) + (old space).meaning(part)
  proved require space.is_laid_out() and slot < space.descriptors
  claim space.is_laid_out()
  claim if succeeds {
    space.string(slot) == joined and space.changes_only(old space, slot)
  }

  claim if fails { space.changes_nothing(old space) }
  claim if fails :string_too_long { joined.size > 255 }
  claim if fails :out_of_space {
    (old space).live_bytes() + footprint(space.design, joined.size) > space.capacity()
  }

  spec made = if (old space).meaning(part).is_empty() { 0 } else { joined.size }
  claim if succeeds {
    replaced = if made > 0 { (old space).string(slot).size } else { 0 }
    work.has_added(
      old work,
      operations: 1,
      bytes: made,
      trailers: trailers_for(space.design, replaced) + trailers_for(space.design, made),
    )
  }

  claim if fails {
    work.has_added(old work, operations: 1, bytes: 0, trailers: 0)
  }

  spec needed = footprint((old space).design, made)
  spec collects = made <= 255 and needed > (old space).free_bytes()
  claim if fails :out_of_space { collects }
  claim if succeeds {
    made <= 255
      and space.free_bytes() + needed
        == if collects {
          space.capacity() - (old space).live_bytes()
        } else {
          (old space).free_bytes()
        }
  }

  claim if collects {
    pauses.count == old pauses.count + 1
      and pauses.latest.size == old pauses.latest.size + 1
      and pauses.total_cycles - old pauses.total_cycles
        == pauses.latest.sum() - (old pauses.latest).sum()
  } else {
    pauses == old pauses
  }

  proof string_has_its_length(space, slot)
  work.add(:start_operation)
  if space.bytes_of(part).is_empty() { return }

  length = space.joined_length(slot, part)
  if length > max_string_bytes { fail Error.string_too_long }
  if not space.has_room(length) { pauses.record(space.collect()) }
  if not space.has_room(length) { fail Error.out_of_space }
  space.join(slot, part, edit work)
}

// Runs CUT variable$, keep. It needs no room, so it can't fail and never collects.
pub fn Machine.cut(edit self, variable: Slot, keep: Size) {
  spec was = old @space
  require variable < @variables()
  claim never panics except [Work.add]
  claim @space.is_cut_from(was, variable, keep)
  claim @space.free_bytes() == was.free_bytes() and @pauses == old @pauses
  claim was.is_cost_of_cut(variable, keep, old @other_work, @other_work)

  @space.cut(variable, keep, edit @other_work)
}

// Runs FRE, which collects whether or not there's any garbage.
pub fn Machine.collect(edit self) {
  spec was = old @space

  // No string changes, and all the room that they don't take is free.
  claim @space.changes_nothing(was) and @space.free_bytes() == was.capacity() - was.live_bytes()

  // It's one pause like any other, and no other work.
  claim @pauses.count == old @pauses.count + 1 and @pauses.latest.size == 1
  claim @pauses.total_cycles == old @pauses.total_cycles + @pauses.latest[0]
  claim @pauses.longest.cycles() == max((old @pauses.longest).cycles(), @pauses.latest[0])
  claim @other_work == old @other_work

  @pauses.latest.clear()
  @pauses.record(@space.collect())
}

fn Pauses.record(edit self, pause: Work) {
  claim @count == old @count + 1 and @total_cycles == old @total_cycles + pause.cycles()
  claim @latest == old @latest + [pause.cycles()]
  claim @longest.cycles() == max((old @longest).cycles(), pause.cycles())

  @count += 1
  @latest.push(pause.cycles())
  @total_cycles += pause.cycles()
  if pause.cycles() > @longest.cycles() { @longest = pause }
}

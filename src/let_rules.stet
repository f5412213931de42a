// What a LET does, for each way that it can end. `before` is the machine that it began with. None
// of this runs.
part of machine

spec fn Machine.has_carried_out(self, before: Machine, variable: Int, parts: [Part]) -> Bool {
  was = before.space
  room = was.room_for(parts, parts.size)

  // However many collections it takes, the variable gets the joined parts, and no other changes.
  has_joined = @space.string(variable) == was.joined(parts) and @space.changes_only(was, variable)

  // It costs what its joins do, and counts one collection for each that doesn't fit.
  has_counted = was.is_cost_of_let(variable, parts, before.other_work, @other_work)
    and @pauses.latest.size == was.after_joins(parts, parts.size).collections

  // It collects just when the joins don't fit in the free space.
  has_joined
    and has_counted
    and if room <= was.free_bytes() {
      @pauses == Pauses { ..before.pauses, latest: [] }
        and @space.free_bytes() == was.free_bytes() - room
    } else {
      @pauses.count > before.pauses.count
    }
}

// The result really would be too long, and no string has changed.
spec fn Machine.has_found_too_long(self, before: Machine, parts: [Part]) -> Bool {
  before.space.joined(parts).size > 255 and @space.changes_nothing(before.space)
}

// Some join really has no room, no work is counted beyond it, and no string has changed.
spec fn Machine.has_run_out(self, before: Machine, parts: [Part]) -> Bool {
  was = before.space
  @space.changes_nothing(was) and any done in 0..parts.size {
    lacks_room(was, parts, done)
      and @pauses.latest.size == was.after_joins(parts, done + 1).collections
      and was.is_cost_of_running_out(parts, done, before.other_work, @other_work)
  }
}

// With no garbage at all, the variables and the string so far leave no room for the next join.
pub spec fn lacks_room(was: Space, parts: [Part], done: Int) -> Bool {
  require 0 <= done < parts.size

  so_far = footprint(was.design, was.joined(parts[..done]).size)
  next = footprint(was.design, was.joined(parts[..done + 1]).size)
  was.live_bytes() + so_far + next > was.capacity()
}

// The pauses that are listed are just those that have been added to the figures.
spec fn Pauses.lists_those_since(self, before: Pauses) -> Bool {
  @count == before.count + @latest.size and @total_cycles == before.total_cycles + @latest.sum()
}

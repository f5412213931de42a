// One Sibyl-79: its string variables, its LET statement, and a record of where its time went.
import ./cycles { Work }
import ./layout { Design, Slot, max_string_bytes }
import ./space { Part, Space }

pub type Error = out_of_space | string_too_long

// The collections so far.
pub type Pauses {
  pub readonly count: Size = 0,
  pub readonly total_cycles: Int = 0,
  pub readonly longest: Work = Work(),
}

pub type Machine {
  pub readonly space: Space,
  pub readonly pauses: Pauses = Pauses {},
  pub readonly other_work: Work = Work(),  // All the string work that isn't collection.
}

// A machine has a descriptor for each variable, and one for the string that LET is building.
pub fn descriptors_for(variables: Size) -> Size { variables + 1 }

pub fn Machine.new(design: Design, variables: Size, space_bytes: Size) -> Machine {
  Machine { space: Space(design, descriptors_for(variables), space_bytes) }
}

pub fn Machine.variables(self) -> Size { @space.descriptors - 1 }

// Runs LET variable$ = part + part + ...
//
// As in BASIC, each + makes a new string and abandons the last, so any of them may start a
// collection. The half-joined string survives that because it has a descriptor of its own, which
// the collectors treat like any other. The variable isn't touched until nothing more can fail.
pub fn Machine.let(edit self, variable: Slot, parts: [Part]) {
  require variable < @variables()

  if not @space.try_short_let(variable, parts, edit @other_work) {
    @let_join_by_join(variable, parts)
  }
}

fn Machine.let_join_by_join(edit self, variable: Slot, parts: [Part]) {
  require parts.all(part => part is not :string(slot) or slot < @variables())

  for part in parts {
    @join_to_scratch(part) catch e {
      @space.release(@scratch(), edit @other_work)
      fail e
    }
  }

  @space.hand_over(@scratch(), variable, edit @other_work)
}

fn Machine.scratch(self) -> Slot { @variables() }

fn Machine.join_to_scratch(edit self, part: Part) {
  @other_work.add(:start_join)
  if @space.bytes_of(part).is_empty() { return }

  length = @space.joined_length(@scratch(), part)
  if length > max_string_bytes { fail Error.string_too_long }
  if not @space.has_room(length) { @pauses.record(@space.collect()) }
  if not @space.has_room(length) { fail Error.out_of_space }
  @space.join(@scratch(), part, edit @other_work)
}

fn Pauses.record(edit self, pause: Work) {
  claim @count == old @count + 1 and @total_cycles == old @total_cycles + pause.cycles()
  claim @longest.cycles() == max((old @longest).cycles(), pause.cycles())

  @count += 1
  @total_cycles += pause.cycles()
  if pause.cycles() > @longest.cycles() { @longest = pause }
}

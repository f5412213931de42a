// The two machines that are compared, and how far each of them has got.
//
// The teller's session and the interpreter both drive such a pair. They differ in three things: the
// `Place` where a machine can stop, the output that they count, and the `Record` that they keep.
import ./layout { Design, Slot }
import ./machine { Machine }
import ./space { Part }

// What each variable should hold. It needs no collector, so the machines can be checked against it.
// A difference could only be a bug in this program, so it's a panic.
pub trait Record { holds(self, variable: Slot, text: [u8]) -> Bool }

pub data Pair<Place: Plain> { searched: Run<Place>, linked: Run<Place> }

pub fn Pair.new(variables: Size, space_bytes: Size) -> Pair<Place> {
  Pair {
    searched: Run(:searched, variables, space_bytes),
    linked: Run(:linked, variables, space_bytes),
  }
}

pub fn Pair.both_running(self) -> Bool { @searched.is_running() and @linked.is_running() }

pub fn Pair.both_stopped(self) -> Bool { not @searched.is_running() and not @linked.is_running() }

// Until one of them stops, the machines hold the same strings, and so print the same lines.
pub spec fn Pair.agrees(self) -> Bool {
  not @both_running() or @searched.machine.space.has_strings_of(@linked.machine.space)
}

// Both machines have passed their audits, which is the only way to know this.
pub spec fn Pair.is_audited(self) -> Bool {
  @searched.machine.space.is_sound() and @linked.machine.space.is_sound()
}

pub data Stop<Place> { reason: machine.Error, place: Place }

// One machine's part in the comparison.
pub type Run<Place: Plain> {
  pub readonly machine: Machine,
  // The fortunes that it has told, or the lines that it has printed.
  pub readonly outputs: Size = 0,
  pub readonly stop: Stop<Place>? = none,
}
  claim @stop is none or @machine.space.is_sound()

pub fn Run.new(design: Design, variables: Size, space_bytes: Size) -> Run<Place> {
  Run { machine: Machine(design, variables, space_bytes) }
}

pub fn Run.is_running(self) -> Bool { @stop is none }

// A machine that has stopped takes no part in the output.
pub fn Run.count_output(edit self) {
  if @is_running() { @outputs += 1 }
}

// `expected` is what the variables hold before the statement, and still have to if it fails.
pub inline fn Run.let(
  edit self,
  variable: Slot,
  parts: [Part],
  place: Place,
  expected: any Record,
) {
  spec was = old @machine.space

  // A machine either carries out the statement, or stops with no string changed.
  claim if @is_running() {
    @machine.space.string(variable) == was.joined(parts)
      and @machine.space.changes_only(was, variable)
  } else {
    @machine.space.changes_nothing(was)
  }

  // It only stops if it has to. It's audited as it stops, and then stays as it is.
  claim if (old self).is_running() and @stop is some(stop) {
    identical(stop.place, place) and @holds(expected) and match stop.reason {
      :string_too_long => was.joined(parts).size > 255
      :out_of_space => any done in 0..parts.size { machine.lacks_room(was, parts, done) }
    }
  }

  claim (old self).is_running() or identical(self, old self)

  if not @is_running() { return }

  @machine.let(variable, parts) catch reason {
    @audit(expected)
    @stop = Stop { reason, place }
  }
}

pub fn Run.cut(edit self, variable: Slot, keep: Size) {
  // A running machine carries it out, however full it is. One that has stopped stays as it is.
  claim identical(@stop, old @stop)
  claim if @is_running() {
    @machine.space.is_cut_from(old @machine.space, variable, keep)
  } else {
    identical(self, old self)
  }

  if @is_running() { @machine.cut(variable, keep) }
}

pub fn Run.collect(edit self) {
  claim @machine.space.changes_nothing(old @machine.space) and identical(@stop, old @stop)
  claim (old self).is_running() or identical(self, old self)

  if @is_running() { @machine.collect() }
}

// Checks the strings that a machine ends with. One that has stopped was audited then.
pub fn Run.finish(self, expected: any Record) {
  claim @machine.space.is_sound()
  claim if @is_running() { @holds(expected) }

  if @is_running() { @audit(expected) }
}

fn Run.audit(self, expected: any Record) {
  claim @machine.space.is_sound() and @holds(expected)

  if not @machine.space.is_sound() { panic("the string space is damaged") }
  if not @holds(expected) { panic("a live string has changed") }
}

pub fn Run.holds(self, expected: any Record) -> Bool {
  claim if result {
    every variable in 0..@machine.variables() {
      expected.holds(variable, @machine.space.text(variable))
    }
  }

  for variable in 0..@machine.variables() {
    if not expected.holds(variable, @machine.space.text(variable)) { return false }
  }

  true
}

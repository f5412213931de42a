// Runs a program of the user's own on both machines, a statement at a time.
//
// It keeps a plain record of what each variable should hold. As in the teller's session, every line
// that a machine prints is compared with that, and so is every string that it holds when it stops.
// A difference could only be a bug in this program, so it's a panic.
import ./basic { Line, Number, Operand, Program, Variable }
import ./layout { Design, Slot }
import ./machine { Machine }
import ./space { Part, Row }

pub data Stop { reason: machine.Error, line: Number }

// A pause is one collection.
pub type Event =
  | printed([u8])
  | pause(Design, cycles: Int, line: Number)
  | bytes_free(Design, Int)
  | stopped(Design, Stop)
  | dump(Design, List<Row>, line: Number)

// One machine's part in the run.
pub type Run {
  pub readonly machine: Machine,
  pub readonly lines_printed: Size = 0,
  pub readonly stop: Stop? = none,
}
  claim @stop is none or @machine.space.is_sound()

pub data Outcome { searched: Run, linked: Run }

// Passes each event to `show` as it happens, since loops can make more than memory would hold.
pub fn run(program: Program, space_bytes: Size, show: fn(Event)) -> Outcome {
  // Neither machine is reported without its audit, which is the only way to know this.
  claim result.searched.machine.space.is_sound() and result.linked.machine.space.is_sound()

  var interpreter = Interpreter(program.variables, space_bytes)
  interpreter.run_lines(program.lines, show)
  interpreter.finish()
}

type Interpreter {
  searched: Run,
  linked: Run,
  expected: List<List<u8>>,  // What each variable should hold. It needs no collector.
  loop_numbers: [Number; basic.letters] = [0; basic.letters],
}
  // Until one of them stops, the machines hold the same strings, and so print the same lines.
  claim if @searched.is_running() and @linked.is_running() {
    @searched.machine.space.has_strings_of(@linked.machine.space)
  }

fn Interpreter.new(variables: Size, space_bytes: Size) -> Interpreter {
  Interpreter {
    searched: Run { machine: Machine(:searched, variables, space_bytes) },
    linked: Run { machine: Machine(:linked, variables, space_bytes) },
    expected: List.filled(variables, List<u8>()),
  }
}

fn Interpreter.is_stuck(self) -> Bool { not @searched.is_running() and not @linked.is_running() }

fn Interpreter.run_lines(edit self, lines: [Line], show: fn(Event)) {
  for line in lines {
    if @is_stuck() { return }

    match line.statement {
      :let(target, operands) =>
        @let(@slot_of(target), operands.map(operand => @part_for(operand)), line.number, show)
      :cut(target, keep) => @cut(@slot_of(target), keep)
      :print(operand) => @print(@part_for(operand), show)
      :repeat(header, body) => for number in header.first..=header.last {
        @loop_numbers[header.letter] = number
        @run_lines(body, show)
        if @is_stuck() { return }
      }
      :collect => @collect(line.number, show)
      :dump => @dump(line.number, show)
    }
  }
}

fn Interpreter.slot_of(self, variable: Variable) -> Slot {
  letter = variable.subscript else return variable.slot
  variable.slot + @loop_numbers[letter]
}

fn Interpreter.part_for(self, operand: Operand) -> Part {
  from operand

  match operand {
    :literal(text) => Part.of(text)
    :variable(variable) => :string(@slot_of(variable))
  }
}

fn Interpreter.let(edit self, variable: Slot, parts: [Part], line: Number, show: fn(Event)) {
  proof space.designs_join_alike(@searched.machine.space, @linked.machine.space, parts)
  @searched.let(variable, parts, line, @expected, show)
  @linked.let(variable, parts, line, @expected, show)
  if @is_stuck() { return }

  var joined = List<u8>()
  for part in parts { joined.extend(expected_text(@expected, part)) }
  @expected[variable] = joined
}

fn Interpreter.cut(edit self, variable: Slot, keep: Size) {
  @searched.cut(variable, keep)
  @linked.cut(variable, keep)
  @expected[variable].truncate(keep)
}

fn Interpreter.print(edit self, part: Part, show: fn(Event)) {
  text = expected_text(@expected, part)
  @searched.print(part, text)
  @linked.print(part, text)
  show(:printed(text))
}

fn Interpreter.collect(edit self, line: Number, show: fn(Event)) {
  @searched.collect(line, show)
  @linked.collect(line, show)
}

// Since this only reads `self`, looking can't change anything.
fn Interpreter.dump(self, line: Number, show: fn(Event)) {
  @searched.dump(line, show)
  @linked.dump(line, show)
}

fn expected_text(expected: [List<u8>], part: Part) -> [u8] {
  match part {
    :literal(listing, length) => listing[listing.size - length..]
    :string(slot) => expected[slot]
  }
}

// A machine that has stopped was audited then.
fn Interpreter.finish(take self) -> Outcome {
  claim result.searched.machine.space.is_sound() and result.linked.machine.space.is_sound()

  if @searched.is_running() { @searched.audit(@expected) }
  if @linked.is_running() { @linked.audit(@expected) }
  Outcome { searched: take @searched, linked: take @linked }
}

pub fn Run.is_running(self) -> Bool { @stop is none }

// `expected` is what the variables hold before the statement, and still have to if it fails.
fn Run.let(
  edit self,
  variable: Slot,
  parts: [Part],
  line: Number,
  expected: [List<u8>],
  show: fn(Event),
) {
  spec was = old @machine.space

  // A machine either carries out the statement, or stops with no string changed.
  claim if @is_running() {
    @machine.space.string(variable) == was.joined(parts)
      and @machine.space.changes_only(was, variable)
  } else {
    @machine.space.changes_nothing(was)
  }

  // It only stops if it has to, and then stays as it is.
  claim if (old self).is_running() and @stop is some(stop) {
    stop.line == line and match stop.reason {
      :string_too_long => was.joined(parts).size > 255
      :out_of_space => any done in 0..parts.size { machine.lacks_room(was, parts, done) }
    }
  }

  claim (old self).is_running() or identical(self, old self)

  if not @is_running() { return }

  @machine.let(variable, parts) catch reason {
    @audit(expected)
    @stop = Stop { reason, line }
  }

  @show_pauses(line, show)
  if @stop is some(stop) { show(:stopped(@machine.space.design, stop)) }
}

fn Run.cut(edit self, variable: Slot, keep: Size) {
  // A running machine carries it out, however full it is. One that has stopped stays as it is.
  claim @stop == old @stop
  claim if @is_running() {
    @machine.space.is_cut_from(old @machine.space, variable, keep)
  } else {
    identical(self, old self)
  }

  if @is_running() { @machine.cut(variable, keep) }
}

fn Run.collect(edit self, line: Number, show: fn(Event)) {
  claim @machine.space.changes_nothing(old @machine.space) and @stop == old @stop
  claim (old self).is_running() or identical(self, old self)

  if not @is_running() { return }

  @machine.collect()
  @show_pauses(line, show)
  show(:bytes_free(@machine.space.design, @machine.space.free_bytes()))
}

fn Run.show_pauses(self, line: Number, show: fn(Event)) {
  for cycles in @machine.pauses.latest { show(:pause(@machine.space.design, cycles, line)) }
}

fn Run.print(edit self, part: Part, expected: [u8]) {
  if not @is_running() { return }

  if @machine.space.bytes_of(part) != expected { panic("a machine printed the wrong line") }
  @lines_printed += 1
}

// This is all that a machine still does once it has stopped.
fn Run.dump(self, line: Number, show: fn(Event)) {
  show(:dump(@machine.space.design, @machine.space.dump(), line))
}

fn Run.audit(self, expected: [List<u8>]) {
  claim @machine.space.is_sound()
  claim every variable, text in expected { @machine.space.string(variable) == text }

  if not @machine.space.is_sound() { panic("the string space is damaged") }
  for variable, text in expected {
    if @machine.space.text(variable) != text { panic("a live string has changed") }
  }
}

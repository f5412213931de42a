// Runs a program of the user's own on both machines, a statement at a time.
//
// It keeps a plain record of what each variable should hold. As in the teller's session, every line
// that a machine prints is compared with that, and so is every string that it holds when it stops.
// A difference could only be a bug in this program, so it's a panic.
import ./basic { Line, Number, Operand, Program, Variable }
import ./layout { Design, Slot }
import ./pair { Pair, Record, Run, Stop }
import ./space { Part, Row }

// A pause is one collection.
pub type Event =
  | printed([u8])
  | pause(Design, cycles: Int, line: Number)
  | bytes_free(Design, Int)
  | stopped(Design, Stop<Number>)
  | dump(Design, List<Row>, line: Number)

// Passes each event to `show` as it happens, since loops can make more than memory would hold.
pub fn run(program: Program, space_bytes: Size, show: fn(Event)) -> Pair<Number> {
  claim result.is_audited()

  var interpreter = Interpreter(program.variables, space_bytes)
  interpreter.run_lines(program.lines, show)
  interpreter.finish()
}

// What each of the program's variables should hold, by its slot.
type Expected { texts: List<List<u8>> }

Expected is Record {
  fn holds(self, variable: Slot, text: [u8]) -> Bool { @texts[variable] == text }
}

fn Expected.text_of(self, part: Part) -> [u8] {
  match part {
    :literal(listing, length) => listing[listing.size - length..]
    :string(slot) => @texts[slot]
  }
}

// Each run's outputs are the lines that it has printed, and it stops at a line's number.
type Interpreter {
  runs: Pair<Number>,
  expected: Expected,
  loop_numbers: [Number; basic.letters] = [0; basic.letters],
}
  claim @runs.agrees()

fn Interpreter.new(variables: Size, space_bytes: Size) -> Interpreter {
  Interpreter {
    runs: Pair(variables, space_bytes),
    expected: Expected { texts: List.filled(variables, List<u8>()) },
  }
}

fn Interpreter.run_lines(edit self, lines: [Line], show: fn(Event)) {
  for line in lines {
    if @runs.both_stopped() { return }

    match line.statement {
      :let(target, operands) =>
        @let(@slot_of(target), operands.map(operand => @part_for(operand)), line.number, show)
      :cut(target, keep) => @cut(@slot_of(target), keep)
      :print(operand) => @print(@part_for(operand), show)
      :repeat(header, body) => for number in header.first..=header.last {
        @loop_numbers[header.letter] = number
        @run_lines(body, show)
        if @runs.both_stopped() { return }
      }
      :collect => @collect(line.number, show)
      :dump => @dump(line.number, show)
    }
  }
}

fn Interpreter.slot_of(self, variable: Variable) -> Slot {
  letter = variable.subscript else return variable.slot
  variable.slot + @loop_numbers[letter]
}

fn Interpreter.part_for(self, operand: Operand) -> Part {
  from operand

  match operand {
    :literal(text) => Part.of(text)
    :variable(variable) => :string(@slot_of(variable))
  }
}

// This and `print` are inline, since a tight loop would notice the calls.
inline fn Interpreter.let(edit self, variable: Slot, parts: [Part], line: Number, show: fn(Event)) {
  proof space.designs_join_alike(@runs.searched.machine.space, @runs.linked.machine.space, parts)
  let_on(edit @runs.searched, variable, parts, line, @expected, show)
  let_on(edit @runs.linked, variable, parts, line, @expected, show)
  if @runs.both_stopped() { return }

  var joined = List<u8>()
  for part in parts { joined.extend(@expected.text_of(part)) }
  @expected.texts[variable] = joined
}

fn Interpreter.cut(edit self, variable: Slot, keep: Size) {
  @runs.searched.cut(variable, keep)
  @runs.linked.cut(variable, keep)
  @expected.texts[variable].truncate(keep)
}

inline fn Interpreter.print(edit self, part: Part, show: fn(Event)) {
  text = @expected.text_of(part)
  print_on(edit @runs.searched, part, text)
  print_on(edit @runs.linked, part, text)
  show(:printed(text))
}

fn Interpreter.collect(edit self, line: Number, show: fn(Event)) {
  collect_on(edit @runs.searched, line, show)
  collect_on(edit @runs.linked, line, show)
}

// Since this only reads `self`, looking can't change anything.
fn Interpreter.dump(self, line: Number, show: fn(Event)) {
  dump_on(@runs.searched, line, show)
  dump_on(@runs.linked, line, show)
}

fn Interpreter.finish(take self) -> Pair<Number> {
  claim result.is_audited()

  @runs.searched.finish(@expected)
  @runs.linked.finish(@expected)
  take @runs
}

// The rest of this file runs a statement on one machine, and shows what came of it.

fn let_on(
  edit side: Run<Number>,
  variable: Slot,
  parts: [Part],
  line: Number,
  expected: Expected,
  show: fn(Event),
) {
  if not side.is_running() { return }

  side.let(variable, parts, line, expected)
  show_pauses(side, line, show)
  if side.stop is some(stop) { show(:stopped(side.machine.space.design, stop)) }
}

fn collect_on(edit side: Run<Number>, line: Number, show: fn(Event)) {
  if not side.is_running() { return }

  side.collect()
  show_pauses(side, line, show)
  show(:bytes_free(side.machine.space.design, side.machine.space.free_bytes()))
}

fn show_pauses(side: Run<Number>, line: Number, show: fn(Event)) {
  for cycles in side.machine.pauses.latest { show(:pause(side.machine.space.design, cycles, line)) }
}

fn print_on(edit side: Run<Number>, part: Part, expected: [u8]) {
  if not side.is_running() { return }

  if side.machine.space.bytes_of(part) != expected { panic("a machine printed the wrong line") }
  side.count_output()
}

// This is all that a machine still does once it has stopped.
fn dump_on(side: Run<Number>, line: Number, show: fn(Event)) {
  show(:dump(side.machine.space.design, side.machine.space.dump(), line))
}

// Runs the fortune teller on both machines, a statement at a time.
//
// It also runs her on plain lists, which need no collector. Every line that a machine prints is
// compared with those, and so is every string that it holds when it stops. A difference could only
// be a bug in this program, so it's a panic.
import ./layout { Design, Slot }
import ./machine { Machine }
import ./space { Part }
import ./teller { Cards, Statement, Teller }

pub data Setup { cards: Cards, space_bytes: Size, visitors: Size, seed: Int }

pub type Stage = dealing | reading(visitor: Size)

// What happened on one machine before a line appeared.
pub type Wait = paused(cycles: Int) | no_pause | out_of_space

pub data Line { text: Text, searched: Wait, linked: Wait }
pub data Scene { stage: Stage, lines: List<Line> }

// One machine's part in the session.
pub type Run {
  pub readonly machine: Machine,
  pub readonly fortunes_told: Size = 0,
  pub readonly ran_out: Stage? = none,
  cycles_paused_at_last_line: Int = 0,
}

pub data Outcome { setup: Setup, searched: Run, linked: Run }

// The bytes of RAM that a deck's descriptors take, before any string space.
pub fn descriptor_bytes_for(cards: Cards) -> Size {
  machine.descriptors_for(teller.variables_for(cards)) * layout.descriptor_bytes
}

// Passes each scene to `watch` as it ends, and stops early if both machines run out of space.
pub fn run<E>(setup: Setup, watch: fn(Scene) fails E) -> Outcome fails E {
  variables = teller.variables_for(setup.cards)
  var fortune_teller = Teller(setup.cards, setup.seed)
  var session = Session {
    searched: Run { machine: Machine(:searched, variables, setup.space_bytes) },
    linked: Run { machine: Machine(:linked, variables, setup.space_bytes) },
    expected: List.filled(variables, List<u8>()),
  }

  watch(session.play(:dealing, fortune_teller.deal()))
  for earlier_visitors in 0..setup.visitors {
    if session.is_stuck() { break }
    watch(session.play(:reading(earlier_visitors + 1), fortune_teller.reading()))
  }

  if session.searched.is_running() { session.searched.audit(session.expected) }
  if session.linked.is_running() { session.linked.audit(session.expected) }
  Outcome { setup, searched: session.searched, linked: session.linked }
}

// `expected` is what each variable should hold, on any machine that's still running.
type Session { searched: Run, linked: Run, expected: List<List<u8>> }

fn Session.is_stuck(self) -> Bool { not @searched.is_running() and not @linked.is_running() }

fn Session.play(edit self, stage: Stage, statements: [Statement]) -> Scene {
  var lines = List<Line>()
  for statement in statements {
    match statement {
      :let(variable, parts) => {
        @searched.let(variable, parts, stage, @expected)
        @linked.let(variable, parts, stage, @expected)
        @expected[variable] = parts.flat_map(part => match part {
          :literal(bytes) => bytes
          :string(slot) => @expected[slot]
        })
      }
      :print(variable) => {
        if @is_stuck() { break }
        lines.push(Line {
          text: @expected[variable].utf8() else panic("the teller's words are ASCII"),
          searched: @searched.print(variable, @expected[variable]),
          linked: @linked.print(variable, @expected[variable]),
        })
      }
    }
  }

  if stage is :reading(_) {
    if @searched.is_running() { @searched.fortunes_told += 1 }
    if @linked.is_running() { @linked.fortunes_told += 1 }
  }

  Scene { stage, lines }
}

pub fn Run.is_running(self) -> Bool { @ran_out is none }

fn Run.let(edit self, variable: Slot, parts: [Part], stage: Stage, before: [List<u8>]) {
  if not @is_running() { return }
  @machine.let(variable, parts) catch e {
    if e is :string_too_long { panic("the teller's lines are short") }
    @ran_out = stage
    @audit(before)
  }
}

fn Run.print(edit self, variable: Slot, expected: [u8]) -> Wait {
  if not @is_running() { return :out_of_space }
  if @machine.space.text(variable) != expected { panic("a machine told the wrong fortune") }

  total = @machine.pauses.total_cycles
  cycles = total - replace(edit @cycles_paused_at_last_line, total)
  if cycles == 0 { :no_pause } else { :paused(cycles) }
}

fn Run.audit(self, expected: [List<u8>]) {
  if not @machine.space.is_sound() { panic("the string space is damaged") }
  for variable, text in expected {
    if @machine.space.text(variable) != text { panic("a live string has changed") }
  }
}

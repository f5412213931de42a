// Runs the fortune teller on both machines, a statement at a time.
//
// It also runs her on plain lists, which need no collector. Every line that a machine prints is
// compared with those, and so is every string that it holds when it stops. A difference could only
// be a bug in this program, so it's a panic.
import ./layout { Design, Slot }
import ./machine { Machine }
import ./space { Part }
import ./teller { Cards, Statement, Teller }

pub data Setup { cards: Cards, space_bytes: Size, visitors: Size, seed: Int }

pub type Stage = dealing | reading(visitor: Size)

// A pause is all the collecting that one statement caused.
pub type Event = line(Text) | pause(Design, cycles: Int) | out_of_space(Design)

pub data Scene { stage: Stage, events: List<Event> }

// One machine's part in the session.
pub type Run {
  pub readonly machine: Machine,
  pub readonly fortunes_told: Size = 0,
  pub readonly ran_out: Stage? = none,
}

pub data Outcome { setup: Setup, searched: Run, linked: Run }

// The bytes of RAM that a deck's descriptors take, before any string space.
pub fn descriptor_bytes_for(cards: Cards) -> Size {
  machine.descriptors_for(teller.variables_for(cards)) * layout.descriptor_bytes
}

// Passes each scene to `watch` as it ends, and stops early if both machines run out of space.
pub fn run<E>(setup: Setup, watch: fn(Scene) fails E) -> Outcome fails E {
  variables = teller.variables_for(setup.cards)
  var fortune_teller = Teller(setup.cards, setup.seed)
  var session = Session {
    searched: Run { machine: Machine(:searched, variables, setup.space_bytes) },
    linked: Run { machine: Machine(:linked, variables, setup.space_bytes) },
    expected: List.filled(variables, List<u8>()),
  }

  watch(session.play(:dealing, fortune_teller.deal()))
  for earlier_visitors in 0..setup.visitors {
    if session.is_stuck() { break }
    watch(session.play(:reading(earlier_visitors + 1), fortune_teller.reading()))
  }

  if session.searched.is_running() { session.searched.audit(session.expected) }
  if session.linked.is_running() { session.linked.audit(session.expected) }
  Outcome { setup, searched: session.searched, linked: session.linked }
}

// `expected` is what each variable should hold, on any machine that's still running.
type Session { searched: Run, linked: Run, expected: List<List<u8>> }

fn Session.is_stuck(self) -> Bool { not @searched.is_running() and not @linked.is_running() }

fn Session.play(edit self, stage: Stage, statements: [Statement]) -> Scene {
  var scene = Scene { stage, events: [] }
  for statement in statements {
    if @is_stuck() { break }
    match statement {
      :let(variable, parts) => {
        @searched.let(variable, parts, @expected, edit scene)
        @linked.let(variable, parts, @expected, edit scene)
        @expected[variable] = parts.flat_map(part => match part {
          :literal(bytes) => bytes
          :string(slot) => @expected[slot]
        })
      }
      :print(variable) => {
        line = @expected[variable].utf8() else panic("the teller's words are ASCII")
        @searched.check_line(variable, line)
        @linked.check_line(variable, line)
        scene.events.push(:line(line))
      }
    }
  }

  if stage is :reading(_) {
    if @searched.is_running() { @searched.fortunes_told += 1 }
    if @linked.is_running() { @linked.fortunes_told += 1 }
  }

  scene
}

pub fn Run.is_running(self) -> Bool { @ran_out is none }

// `before` is what the variables have to hold if the statement fails.
fn Run.let(edit self, variable: Slot, parts: [Part], before: [List<u8>], edit scene: Scene) {
  if not @is_running() { return }

  cycles_before = @machine.pauses.total_cycles
  @machine.let(variable, parts) catch e {
    if e is :string_too_long { panic("the teller's lines are short") }
    @ran_out = scene.stage
    @audit(before)
  }

  cycles = @machine.pauses.total_cycles - cycles_before
  if cycles > 0 { scene.events.push(:pause(@machine.space.design, cycles)) }
  if not @is_running() { scene.events.push(:out_of_space(@machine.space.design)) }
}

fn Run.check_line(self, variable: Slot, line: Str) {
  if @is_running() and @machine.space.text(variable) != line.bytes {
    panic("a machine told the wrong fortune")
  }
}

fn Run.audit(self, expected: [List<u8>]) {
  if not @machine.space.is_sound() { panic("the string space is damaged") }
  for variable, text in expected {
    if @machine.space.text(variable) != text { panic("a live string has changed") }
  }
}

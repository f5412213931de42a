// Runs the fortune teller on both machines.
//
// The teller keeps track of what each variable should hold. Every line that a machine prints is
// compared with that, and so is every string that it holds when it stops. A difference could only
// be a bug in this program, so it's a panic.
import parallel
import ./layout { Design }
import ./machine { Machine }
import ./space
import ./teller { Cards, Expected, Statement, Teller }

pub data Setup { cards: Cards, space_bytes: Size, visitors: Size, seed: Int }

pub type Stage = dealing | reading(visitor: Size)

// A pause is one collection.
pub type Event = line(Text) | pause(Design, cycles: Int) | out_of_space(Design)

pub data Scene { stage: Stage, events: List<Event> }

// One machine's part in the session.
pub type Run {
  pub readonly machine: Machine,
  pub readonly fortunes_told: Size = 0,
  pub readonly ran_out: Stage? = none,
}
  claim @ran_out is none or @machine.space.is_sound()

pub data Outcome { setup: Setup, searched: Run, linked: Run }

// What a watcher wants after a scene.
pub type Interest = more | no_more

// Passes each scene to `watch` as it ends, until that has seen enough, and then plays the rest
// unwatched. It stops early if both machines run out of space.
pub fn run<E>(setup: Setup, watch: fn(Scene) -> Interest fails E) -> Outcome fails E {
  // Neither machine is reported without its audit, which is the only way to know this.
  claim if succeeds {
    result.searched.machine.space.is_sound() and result.linked.machine.space.is_sound()
  }

  variables = teller.variables_for(setup.cards)
  var fortune_teller = Teller(setup.cards, setup.seed)
  var session = Session {
    searched: Run { machine: Machine(:searched, variables, setup.space_bytes) },
    linked: Run { machine: Machine(:linked, variables, setup.space_bytes) },
  }

  var interest = watch(session.play(:dealing, edit fortune_teller)), visitors: Size = 0
  while interest is :more and visitors < setup.visitors and not session.is_stuck() {
    visitors += 1
    interest = watch(session.play(:reading(visitors), edit fortune_teller))
  }

  var searched = take session.searched, linked = take session.linked
  if visitors < setup.visitors and linked.is_running() {
    // With no scenes to share, neither machine has to wait for the other.
    var twin = copy fortune_teller
    _ = parallel.both_complete(
      () => searched.finish(edit fortune_teller, setup.visitors),
      () => linked.finish(edit twin, setup.visitors),
    )
  } else {
    // The linked machine has no fortunes left to tell, so a second thread isn't worth starting.
    linked.finish(edit fortune_teller, setup.visitors)
    searched.finish(edit fortune_teller, setup.visitors)
  }

  Outcome { setup, searched, linked }
}

type Session { searched: Run, linked: Run }
  // Until one of them runs out, the machines hold the same strings, and so print the same lines.
  claim if @searched.is_running() and @linked.is_running() {
    @searched.machine.space.has_strings_of(@linked.machine.space)
  }

fn Session.is_stuck(self) -> Bool { not @searched.is_running() and not @linked.is_running() }

fn Session.play(edit self, stage: Stage, edit fortune_teller: Teller) -> Scene {
  var scene = Scene { stage, events: [] }
  match stage {
    :dealing => fortune_teller.deal((statement, expected) => @step(statement, expected, edit scene))
    :reading(_) => {
      fortune_teller.reading((statement, expected) => @step(statement, expected, edit scene))
      if @searched.is_running() { @searched.fortunes_told += 1 }
      if @linked.is_running() { @linked.fortunes_told += 1 }
    }
  }

  scene
}

fn Session.step(edit self, statement: Statement, expected: Expected, edit scene: Scene) {
  if @is_stuck() { return }

  proof if statement is :let(_, parts) {
    space.designs_join_alike(@searched.machine.space, @linked.machine.space, parts)
  }

  @searched.step_in_scene(statement, expected, edit scene)
  @linked.step_in_scene(statement, expected, edit scene)
  if statement is :print_line {
    scene.events.push(:line(expected.line().utf8() else panic("the teller's words are ASCII")))
  }
}

pub fn Run.is_running(self) -> Bool { @ran_out is none }

// Tells the remaining fortunes on this machine alone, and checks the strings that it ends with.
fn Run.finish(edit self, edit fortune_teller: Teller, visitors: Size) {
  claim @machine.space.is_sound()
  claim if @is_running() { @holds(fortune_teller.expected) }

  while @is_running() and @fortunes_told < visitors {
    stage = Stage.reading(@fortunes_told + 1)
    fortune_teller.reading((statement, expected) => @step(statement, expected, stage))
    if @is_running() { @fortunes_told += 1 }
  }

  if @is_running() { @audit(fortune_teller.expected) }
}

fn Run.step_in_scene(edit self, statement: Statement, expected: Expected, edit scene: Scene) {
  if not @is_running() { return }

  @step(statement, expected, scene.stage)
  if statement is :let(_, _) {
    for cycles in @machine.pauses.latest {
      scene.events.push(:pause(@machine.space.design, cycles))
    }
  }

  if not @is_running() { scene.events.push(:out_of_space(@machine.space.design)) }
}

// `expected` is what the variables hold before the statement, and still have to if it fails.
inline fn Run.step(edit self, statement: Statement, expected: Expected, stage: Stage) {
  spec was = old @machine.space

  // A machine either carries out the statement, or stops for lack of room with no string changed.
  claim if @is_running() and statement is :let(variable, parts) {
    @machine.space.string(variable) == was.joined(parts)
      and @machine.space.changes_only(was, variable)
  } else {
    @machine.space.changes_nothing(was)
  }

  claim if (old self).is_running() and not @is_running() {
    statement is :let(_, parts)
      and any done in 0..parts.size { machine.lacks_room(was, parts, done) }
  }

  // It's audited as it stops, and each line is checked.
  claim if (old self).is_running() and not @is_running() { @holds(expected) }
  claim if @is_running() and statement is :print_line {
    @machine.space.text(teller.line_variable) == expected.line()
  }

  if not @is_running() { return }

  match statement {
    :let(variable, parts) => @machine.let(variable, parts) catch e {
      if e is :string_too_long { panic("the teller's lines are short") }
      @audit(expected)
      @ran_out = stage
    }
    :print_line => if @machine.space.text(teller.line_variable) != expected.line() {
      panic("a machine told the wrong fortune")
    }
  }
}

fn Run.audit(self, expected: Expected) {
  claim @machine.space.is_sound() and @holds(expected)

  if not @machine.space.is_sound() { panic("the string space is damaged") }
  if not @holds(expected) { panic("a live string has changed") }
}

fn Run.holds(self, expected: Expected) -> Bool {
  for variable in 0..@machine.variables() {
    if not expected.holds(variable, @machine.space.text(variable)) { return false }
  }

  true
}

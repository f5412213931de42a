// Runs the fortune teller on both machines.
//
// The teller keeps track of what each variable should hold. Every line that a machine prints is
// compared with that, and so is every string that it holds when it stops. A difference could only
// be a bug in this program, so it's a panic.
import parallel
import ./layout { Design }
import ./machine
import ./pair { Pair, Run, Stop }
import ./space
import ./teller { Cards, Expected, Statement, Teller }

pub data Setup { cards: Cards, space_bytes: Size, visitors: Size, seed: Int }

pub type Stage = dealing | reading(visitor: Size)

// A pause is one collection.
pub type Event = line(Text) | pause(Design, cycles: Int) | out_of_space(Design)

pub data Scene { stage: Stage, events: List<Event> }

// What a watcher wants after a scene.
pub type Interest = more | no_more

// Passes each scene to `watch` as it ends, until that has seen enough, and then plays the rest
// unwatched. It stops early if both machines run out of space.
pub fn run<E>(setup: Setup, watch: fn(Scene) -> Interest fails E) -> Pair<Stage> fails E {
  claim if succeeds { result.is_audited() }

  var fortune_teller = Teller(setup.cards, setup.seed)
  var session = Session { runs: Pair(teller.variables_for(setup.cards), setup.space_bytes) }
  var interest = watch(session.play(:dealing, edit fortune_teller)), visitors: Size = 0
  while interest is :more and visitors < setup.visitors and not session.runs.both_stopped() {
    visitors += 1
    interest = watch(session.play(:reading(visitors), edit fortune_teller))
  }

  var searched = take session.runs.searched, linked = take session.runs.linked
  if visitors < setup.visitors and linked.is_running() {
    // With no scenes to share, neither machine has to wait for the other.
    var twin = copy fortune_teller
    _ = parallel.both_complete(
      () => finish_alone(edit searched, edit fortune_teller, setup.visitors),
      () => finish_alone(edit linked, edit twin, setup.visitors),
    )
  } else {
    // The linked machine has no fortunes left to tell, so a second thread isn't worth starting.
    finish_alone(edit linked, edit fortune_teller, setup.visitors)
    finish_alone(edit searched, edit fortune_teller, setup.visitors)
  }

  Pair { searched, linked }
}

// Each run's outputs are the fortunes that it has told.
type Session { runs: Pair<Stage> }
  claim @runs.agrees()

fn Session.play(edit self, stage: Stage, edit fortune_teller: Teller) -> Scene {
  var scene = Scene { stage, events: [] }
  match stage {
    :dealing => fortune_teller.deal((statement, expected) => @step(statement, expected, edit scene))
    :reading(_) => {
      fortune_teller.reading((statement, expected) => @step(statement, expected, edit scene))
      @runs.searched.count_output()
      @runs.linked.count_output()
    }
  }

  scene
}

fn Session.step(edit self, statement: Statement, expected: Expected, edit scene: Scene) {
  if @runs.both_stopped() { return }

  proof if statement is :let(_, parts) {
    space.designs_join_alike(@runs.searched.machine.space, @runs.linked.machine.space, parts)
  }

  step_in_scene(edit @runs.searched, statement, expected, edit scene)
  step_in_scene(edit @runs.linked, statement, expected, edit scene)
  if statement is :print_line {
    scene.events.push(:line(expected.line().utf8() else panic("the teller's words are ASCII")))
  }
}

// Tells the remaining fortunes on one machine, and checks the strings that it ends with.
fn finish_alone(edit side: Run<Stage>, edit fortune_teller: Teller, visitors: Size) {
  claim side.machine.space.is_sound()
  claim if side.is_running() { side.holds(fortune_teller.expected) }

  while side.is_running() and side.outputs < visitors {
    stage = Stage.reading(side.outputs + 1)
    fortune_teller.reading((statement, expected) => step(edit side, statement, expected, stage))
    side.count_output()
  }

  side.finish(fortune_teller.expected)
}

fn step_in_scene(
  edit side: Run<Stage>,
  statement: Statement,
  expected: Expected,
  edit scene: Scene,
) {
  if not side.is_running() { return }

  step(edit side, statement, expected, scene.stage)
  if statement is :let(_, _) {
    for cycles in side.machine.pauses.latest {
      scene.events.push(:pause(side.machine.space.design, cycles))
    }
  }

  if not side.is_running() { scene.events.push(:out_of_space(side.machine.space.design)) }
}

// `expected` is what the variables hold before the statement.
inline fn step(edit side: Run<Stage>, statement: Statement, expected: Expected, stage: Stage) {
  spec was = old side.machine.space

  // A machine either carries out the statement, or stops for lack of room with no string changed.
  claim if side.is_running() and statement is :let(variable, parts) {
    side.machine.space.string(variable) == was.joined(parts)
      and side.machine.space.changes_only(was, variable)
  } else {
    side.machine.space.changes_nothing(was)
  }

  claim if (old side).is_running() and not side.is_running() {
    statement is :let(_, parts)
      and any done in 0..parts.size { machine.lacks_room(was, parts, done) }
  }

  // It's audited as it stops, and each line is checked.
  claim if (old side).is_running() and not side.is_running() { side.holds(expected) }
  claim if side.is_running() and statement is :print_line {
    side.machine.space.text(teller.line_variable) == expected.line()
  }

  if not side.is_running() { return }

  match statement {
    :let(variable, parts) => {
      side.let(variable, parts, stage, expected)
      if side.stop is some(Stop { reason: :string_too_long, .. }) {
        panic("the teller's lines are short")
      }
    }
    :print_line => if side.machine.space.text(teller.line_variable) != expected.line() {
      panic("a machine told the wrong fortune")
    }
  }
}

import sim
import ./space { Part }

fn scenes_of(setup: Setup, most_scenes: Int = Int.max_value()) -> (List<Scene>, Pair<Stage>) {
  var scenes = List<Scene>()
  outcome = run(setup, scene => {
    scenes.push(scene)
    if scenes.size < most_scenes { :more } else { :no_more }
  })

  (scenes, outcome)
}

fn events_of(scenes: [Scene]) -> List<Event> { scenes.flat_map(scene => scene.events) }

fn words_of(scenes: [Scene]) -> List<Event> { events_of(scenes).filter(event => event is :line(_)) }

fn pauses_of(scenes: [Scene], design: Design) -> List<Int> {
  events_of(scenes).filter_map(event => match event {
    :pause(who, cycles) if who == design => some(cycles)
    else => none
  })
}

type FewCards = Int where 1 <= it <= 12
type Room = Int where 0 <= it <= 500

// `run` panics if a machine prints or holds a wrong string, so this checks that in every setup too.
test "less room may cut a session short, but never changes what's said" (
  cards: FewCards,
  space_bytes: Room,
  seed: Int,
) {
  (scenes, outcome) = scenes_of(Setup { cards, space_bytes, visitors: 2, seed })
  (uncollected, roomy) = scenes_of(Setup { cards, space_bytes: 4000, visitors: 2, seed })
  expect roomy.searched.machine.pauses.count == 0 and roomy.linked.machine.pauses.count == 0
  expect words_of(uncollected).strip_prefix(words_of(scenes)) is not none

  for side in [outcome.searched, outcome.linked] {
    match side.stop?.place {
      none => expect side.outputs == 2 and words_of(scenes) == words_of(uncollected)
      some(:dealing) => expect side.outputs == 0
      some(:reading(visitor)) => expect side.outputs == visitor - 1
    }
  }

  // Links can only cost room.
  expect outcome.linked.outputs <= outcome.searched.outputs
}

test "a machine's figures are the count, the total and the longest of the pauses that are shown" (
  cards: FewCards,
  space_bytes: Room,
  seed: Int,
) {
  (scenes, outcome) = scenes_of(Setup { cards, space_bytes, visitors: 2, seed })
  for side in [outcome.searched, outcome.linked] {
    shown = pauses_of(scenes, side.machine.space.design)
    figures = side.machine.pauses
    expect figures.longest.cycles() == (shown.max() else 0)
    expect figures.count == shown.size and figures.total_cycles == shown.sum()
  }
}

type FewScenes = Int where 1 <= it <= 5

test "the machines end the same way, whenever the watcher leaves" (
  cards: FewCards,
  space_bytes: Room,
  seed: Int,
  most_scenes: FewScenes,
) {
  setup = Setup { cards, space_bytes, visitors: 4, seed }
  (all_scenes, watched) = scenes_of(setup)
  (scenes, outcome) = scenes_of(setup, most_scenes)
  expect outcome == watched and scenes == all_scenes.first_items(most_scenes)
}

test "a machine that runs out unwatched stops at the same visitor, and the other goes on" {
  setup = Setup { cards: 12, space_bytes: 290, visitors: 40, seed: 1 }
  (_, outcome) = scenes_of(setup, 1)
  expect outcome.linked.stop?.place is some(:reading(visitor)) and visitor > 1
  expect outcome.searched.outputs > outcome.linked.outputs
  expect outcome == scenes_of(setup).1
}

test "with enough room both machines finish, and every pause is in some scene" {
  (scenes, outcome) =
    scenes_of(Setup { cards: 40, space_bytes: 900, visitors: 20, seed: each(0..3) })
  expect outcome.searched.outputs == 20 and outcome.linked.outputs == 20
  expect outcome.linked.machine.pauses.count > outcome.searched.machine.pauses.count > 20

  expect words_of(scenes).size == 1 + 20 * 6
  expect pauses_of(scenes, :searched).sum() == outcome.searched.machine.pauses.total_cycles
  expect pauses_of(scenes, :linked).sum() == outcome.linked.machine.pauses.total_cycles
}

test "the old machine carries on when only the links don't fit" {
  (scenes, outcome) = scenes_of(Setup { cards: 200, space_bytes: 2400, visitors: 1, seed: 1 })
  expect outcome.linked.stop?.place == :dealing and outcome.searched.outputs == 1
  expect events_of(scenes).filter(event => event is :out_of_space(_)) == [:out_of_space(:linked)]
  expect words_of(scenes).size == 1 + 6
}

test "the session ends as soon as both machines have run out" {
  (scenes, _) = scenes_of(Setup { cards: 9, space_bytes: 20, visitors: 1 << 50, seed: 1 })
  expect scenes.size == 1 and words_of(scenes).is_empty()
  expect scenes[0].events.count(event => event is :out_of_space(_)) == 2
}

// The tests below spoil a machine, to see that each check is made and can fail.

// A machine whose three cards have been named, and the teller who named them.
fn dealt(design: Design) -> (Run<Stage>, Teller) {
  var fortune_teller = Teller(3, 1979)
  var side = Run<Stage>(design, teller.variables_for(3), 200)
  fortune_teller.deal((statement, expected) => step(edit side, statement, expected, :dealing))
  (side, fortune_teller)
}

// Where a machine's strings are audited.
type Ending = finishing | running_out

// The message of the panic that the session ends in, if it does.
fn panic_at(ending: Ending, side: Run<Stage>, fortune_teller: Teller) -> Text? {
  pair.panic_message(() => {
    var ended = copy side, twin = copy fortune_teller
    too_large = List.filled(200, u8('A'))
    match ending {
      :finishing => finish_alone(edit ended, edit twin, 0)
      :running_out => step(edit ended, :let(0, [Part.of(too_large)]), twin.expected, :dealing)
    }
  })
}

test "a machine that's in order passes its audit" {
  (side, fortune_teller) = dealt(each(Design.all))
  expect panic_at(each(Ending.all), side, fortune_teller) is none
}

test "a session notices a changed string in any variable, at the end or on running out" {
  var (side, fortune_teller) = dealt(each(Design.all))
  pair.spoil_string(edit side, each(0..5), "SPOILED")
  sim.allow_panics(1)
  expect panic_at(each(Ending.all), side, fortune_teller) == "a live string has changed"
}

test "a session notices a back-link that leads to the wrong descriptor" {
  var (side, fortune_teller) = dealt(:linked)
  pair.misdirect_link(edit side, each(1..5))
  sim.allow_panics(2)
  expect panic_at(:finishing, side, fortune_teller) == "the string space is damaged"

  // A machine collects before it runs out, so the sweep meets the link first.
  expect panic_at(:running_out, side, fortune_teller) == "a back-link leads to the wrong descriptor"
}

test "a session notices a wrong line on either machine, before it's printed" {
  var (searched, fortune_teller) = dealt(:searched), linked = dealt(:linked).0
  match each(Design.all) {
    :searched => pair.spoil_string(edit searched, teller.line_variable, "SPOILED")
    :linked => pair.spoil_string(edit linked, teller.line_variable, "SPOILED")
  }

  sim.allow_panics(1)
  message = pair.panic_message(() => {
    var session = Session { runs: Pair { searched, linked } }
    var scene = Scene { stage: :dealing, events: [] }
    session.step(:print_line, fortune_teller.expected, edit scene)
  })

  expect message == "a machine told the wrong fortune"
}

test "a session notices a wrong line even when nobody is watching" {
  var (side, fortune_teller) = dealt(each(Design.all))
  for card in 2..5 { pair.spoil_string(edit side, card, "SPOILED") }

  sim.allow_panics(1)
  message = pair.panic_message(() => {
    var unwatched = copy side, twin = copy fortune_teller
    finish_alone(edit unwatched, edit twin, 1)
  })

  expect message == "a machine told the wrong fortune"
}

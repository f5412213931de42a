import server/scenarios { CommandResult, run_command }
import ./main { with_tool }
import ./report

const early_freeze_report: [u8] = embed "../test/early_freeze.out"
const no_freeze_report: [u8] = embed "../test/no_freeze.out"

test "only the old machine's pause, once a prophecy has begun, is a freeze in the middle of it" {
  stage = Stage.reading(1)
  expect freezes_mid_prophecy(Scene { stage, events: [:line("AH"), :pause(:searched, 9)] })
  expect not freezes_mid_prophecy(Scene { stage, events: [:pause(:searched, 9), :line("AH")] })
  expect not freezes_mid_prophecy(Scene { stage, events: [:line("AH"), :pause(:linked, 9)] })
}

test "--seed picks the fortunes, and the last is shown if none froze" with scenarios {
  seed = each(-1, 0, 7)
  var scenes = List<Scene>()
  _ = session.run(Setup { cards: 3, space_bytes: 4000, visitors: 2, seed }, scene => {
    scenes.push(scene)
    :more
  })

  with_tool(() => {
    output = run_command("--cards 3 --space 4000 --visitors 2 --seed {seed}").stdout
    expect output.contains("seed {seed}.\n\n{report.transcript(scenes[2])}\n\n")
  })
}

test "a freeze ahead of the teller's first line is shown, if there's no better one" with scenarios {
  with_tool(() => {
    expect run_command("--seed 2 --visitors 10")
      == CommandResult { stdout: early_freeze_report.utf8_lossy() }
    expect run_command("--seed 2").stdout.contains("seed 2.\n\nVisitor 54:\n")
  })
}

test "a freeze while the cards are being named isn't in a reading" with scenarios {
  with_tool(() => {
    expect run_command("--space 36000 --visitors 3")
      == CommandResult { stdout: no_freeze_report.utf8_lossy() }
  })
}

const freeze = "old search: frozen"

// The scenes in a report, as they're printed.
fn scenes_printed(options: Str) -> List<Text> {
  printed = run_command(options).stdout
  printed.split_text("\n\n")
    .filter(part => part.starts_with("Visitor ") or part.starts_with("Before "))
    .map(part => copy part)
}

// Only the teller's lines are indented by two spaces.
fn has_freeze_after_line(scene: Str) -> Bool {
  lines = scene.lines()
  first = lines.find_where(line => line.starts_with("  ") and line[2] != ' ') else return false
  lines[first..].any(line => line.contains(freeze))
}

fn check_choice_of_sample(options: Str) {
  scenes = scenes_printed("{options} --transcript")
  frozen = scenes.filter(scene => scene.starts_with("Visitor ") and scene.contains(freeze))
  [sample] = scenes_printed(options) else panic("a report has one sample")
  expect frozen.is_empty() or sample.contains(freeze)
  expect sample
    == (frozen.first_where(scene => has_freeze_after_line(scene))
      else frozen.last()
      else scenes.last())
}

type FewCards = Int where 1 <= it <= 12
type Room = Int where 0 <= it <= 1500
type FewVisitors = Int where 0 <= it <= 6

test "the sample is the transcript's first freeze in mid-prophecy, or its last in a reading" (
  cards: FewCards,
  space: Room,
  visitors: FewVisitors,
  seed: Int,
) with scenarios {
  with_tool(() => {
    check_choice_of_sample("--cards {cards} --space {space} --visitors {visitors} --seed {seed}")
  })
}

// Drawn sessions seldom have only early freezes. Seed 9 has two in 1,200 bytes, and a calm ending.
test "the right sample is chosen in spaces that fill just once or twice" with scenarios {
  with_tool(() => {
    check_choice_of_sample(
      "--cards 3 --space {100 * each(8..=16)} --visitors 6 --seed {each(0..10)}"
    )
  })
}

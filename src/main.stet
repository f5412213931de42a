import cli
import ./layout
import ./report
import ./session { Outcome, Scene, Setup }
import ./teller { Cards }

// Runs a fortune teller on an imaginary 1979 computer, and times its string collection pauses with
// the old quadratic collector and with back-links.
data Options {
  cards: Cards = 2500,   // strings in the teller's deck, all of them live
  space: Size = 40_960,  // bytes of string space on each machine
  visitors: Size = 200,  // fortunes to tell
  seed: Int = 1979,      // picks the cards and the prophecies
  transcript: Bool,      // print every fortune and every pause
}

Options is cli.Cli { space as "--space BYTES" }

const program = "freeze"

fn print_scene(scene: Scene) { Console.print("{report.transcript(scene)}\n") }

fn run_with_transcript(setup: Setup) -> Outcome {
  session.run(setup, scene => {
    print_scene(scene)
    :more
  })
}

// Prints the first prophecy that the old machine froze in, or failing that, the last scene.
fn run_with_sample(setup: Setup) -> Outcome {
  var sample: Scene? = none
  outcome = session.run(setup, scene => {
    sample = scene
    if report.freezes_mid_prophecy(scene) { :no_more } else { :more }
  })

  if sample is some(scene) { print_scene(scene) }
  outcome
}

fn main() -> u8 {
  options = cli.read<Options>(program) catch e { return cli.report(e) }
  room = layout.max_ram_bytes - session.descriptor_bytes_for(options.cards)
  if options.space > room {
    problem: LogLine = "with --cards {options.cards}, RAM only has room for --space {room}"
    return cli.report(cli.invalid(program, problem))
  }

  setup = Setup {
    cards: options.cards,
    space_bytes: options.space,
    visitors: options.visitors,
    seed: options.seed,
  }

  Console.print("{report.heading(setup)}\n")
  outcome = if options.transcript { run_with_transcript(setup) } else { run_with_sample(setup) }
  Console.print(report.summary(outcome))
  if outcome.searched.is_running() and outcome.linked.is_running() { 0 } else { 1 }
}

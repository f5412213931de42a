import cli
import io
import system
import ./basic
import ./interpreter
import ./machine
import ./output
import ./pair { Pair }
import ./report
import ./sample
import ./session { Scene, Setup, Stage }
import ./source_file
import ./teller { Cards }

// Runs a fortune teller on an imaginary 1979 computer, and times its string collection pauses with
// the old quadratic collector and with back-links.
data Options {
  cards: Cards?,         // strings in the teller's deck, all of them live (2500 by default)
  space: Size = 40_960,  // bytes of string space on each machine
  visitors: Size?,       // fortunes to tell (200 by default)
  seed: Int?,            // picks the cards and the prophecies (1979 by default)
  transcript: Bool,      // print every fortune and every pause
  run: cli.File?,        // run this BASIC program instead of the teller
}
  where run is none or (cards is none and visitors is none and seed is none and not transcript),
    "--run can't be given with --cards, --visitors, --seed or --transcript"

Options is cli.Cli { space as "--space BYTES", run as "--run FILE" }

const program = "freeze"

fn exit_code<Place: Plain>(outcome: Pair<Place>) -> u8 {
  if outcome.both_running() { 0 } else { 1 }
}

fn print_scene(scene: Scene) { Console.print("{report.transcript(scene)}\n") }

fn run_with_transcript(setup: Setup) -> Pair<Stage> {
  session.run(setup, scene => {
    print_scene(scene)
    :more
  })
}

fn run_teller(options: Options) -> u8 {
  setup = Setup {
    cards: options.cards else 2500,
    space_bytes: options.space,
    visitors: options.visitors else 200,
    seed: options.seed else 1979,
  }

  room = machine.max_space_bytes(teller.variables_for(setup.cards))
  if setup.space_bytes > room {
    problem: LogLine = "with --cards {setup.cards}, RAM only has room for --space {room}"
    return cli.report(cli.invalid(program, problem))
  }

  Console.print("{report.heading(setup)}\n")
  outcome = if options.transcript {
    run_with_transcript(setup)
  } else {
    sample.run(setup, print_scene)
  }

  Console.print(report.summary(outcome))
  exit_code(outcome)
}

fn refuse(reason: Str) -> u8 { io.report(2, system.unquoted_line("{program}: {reason}")) }

fn run_file(path: Path, name: Str, space_bytes: Size) -> u8 {
  source = source_file.read(path) catch e { return refuse(e.unquoted()) }
  parsed = basic.parse(source) catch e { return refuse("{name}:{e.place}: {e.problem.message}") }
  room = machine.max_space_bytes(parsed.variables)
  if space_bytes > room { return refuse("{name}: {report.lack_of_ram(parsed, room)}") }

  Console.print("{report.program_heading(name, parsed, space_bytes)}\n")
  names = parsed.names()
  var has_shown = false
  outcome = interpreter.run(parsed, space_bytes, event => {
    Console.print(report.program_event(event, names))
    has_shown = true
  })

  if has_shown { Console.print("") }
  Console.print(report.program_summary(outcome))
  exit_code(outcome)
}

fn main() -> u8 {
  options = cli.read<Options>(program) catch e { return cli.report(e) }
  output.with_regular_flushes(() => {
    file = options.run else return run_teller(options)
    run_file(file.path(), file.text(), options.space)
  })
}

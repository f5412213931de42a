// These tests run the real main on a simulated machine.
import server/scenarios { CommandResult, run_command, write_file }

const default_report: [u8] = embed "../test/default.out"
const small_report: [u8] = embed "../test/small.out"
const transcript_report: [u8] = embed "../test/transcript.out"
const no_room_report: [u8] = embed "../test/no_room_for_links.out"
const no_visitors_report: [u8] = embed "../test/no_visitors.out"
const early_freeze_report: [u8] = embed "../test/early_freeze.out"
const no_freeze_report: [u8] = embed "../test/no_freeze.out"

fn with_tool(scene: fn()) { scenarios.run(main, autostart: false, scene) }

test "the whole report with no options" with scenarios {
  with_tool(() => {
    expect run_command("") == CommandResult { stdout: default_report.utf8_lossy() }
  })
}

test "the whole report with a transcript, in which both machines pause often" with scenarios {
  with_tool(() => {
    expect run_command("--cards 3 --space 260 --visitors 2 --seed 5 --transcript")
      == CommandResult { stdout: transcript_report.utf8_lossy() }
  })
}

test "the whole report when the strings fit and their links don't" with scenarios {
  with_tool(() => {
    expect run_command("--space 30000")
      == CommandResult { exit_code: 1, stdout: no_room_report.utf8_lossy() }
  })
}

test "the whole report for a small deck" with scenarios {
  with_tool(() => {
    expect run_command("--cards 100 --space 2000 --visitors 5")
      == CommandResult { stdout: small_report.utf8_lossy() }
  })
}

test "running out of space is reported for each machine, and exits with 1" with scenarios {
  with_tool(() => {
    links_only = run_command("--cards 200 --space 2400 --visitors 1")
    expect links_only.exit_code == 1
    expect links_only.stdout.contains("?OUT OF STRING SPACE (back-links) while naming the cards.")
    expect links_only.stdout.count("?OUT OF") == 1 and not links_only.stdout.contains("the same")

    both = run_command("--cards 1 --space 0")
    expect both.exit_code == 1 and both.stdout.count("?OUT OF") == 2
  })
}

test "running out in a reading is reported for the right machine and visitor" with scenarios {
  with_tool(() => {
    result = run_command("--cards 12 --space 290 --visitors 14 --seed 1 --transcript")
    expect result.exit_code == 1
    expect result.stdout.lines().last_items(4) == [
      "?OUT OF STRING SPACE (back-links) during visitor 13's reading.",
      "That machine stopped there, so its figures cover only part of the session.",
      "Both machines told the same 12 fortunes.",
      "Checked: every live string is intact, and every back-link leads to its owner.",
    ]

    stops = result.stdout.split_text("\n\n").filter(scene => scene.contains("out of string space"))
    expect stops.size == 1 and stops[0].starts_with("Visitor 13:\n")
    expect stops[0].contains(". . . back-links: out of string space . . .")
  })
}

test "--seed picks the fortunes, and the last is shown if none froze" with scenarios {
  seed = each(-1, 0, 7)
  var scenes = List<Scene>()
  _ = session.run(Setup { cards: 3, space_bytes: 4000, visitors: 2, seed }, scene => {
    scenes.push(scene)
    :more
  })

  with_tool(() => {
    output = run_command("--cards 3 --space 4000 --visitors 2 --seed {seed}").stdout
    expect output.contains("seed {seed}.\n\n{report.transcript(scenes[2])}\n\n")
  })
}

test "a freeze ahead of the teller's first line is shown, if there's no better one" with scenarios {
  with_tool(() => {
    expect run_command("--seed 2 --visitors 10")
      == CommandResult { stdout: early_freeze_report.utf8_lossy() }
    expect run_command("--seed 2").stdout.contains("seed 2.\n\nVisitor 54:\n")
  })
}

test "a freeze while the cards are being named isn't in a reading" with scenarios {
  with_tool(() => {
    expect run_command("--space 36000 --visitors 3")
      == CommandResult { stdout: no_freeze_report.utf8_lossy() }
  })
}

const freeze = "old search: frozen"

// The scenes in a report, as they're printed.
fn scenes_printed(options: Str) -> List<Text> {
  printed = run_command(options).stdout
  printed.split_text("\n\n")
    .filter(part => part.starts_with("Visitor ") or part.starts_with("Before "))
    .map(part => copy part)
}

// Only the teller's lines are indented by two spaces.
fn has_freeze_after_line(scene: Str) -> Bool {
  lines = scene.lines()
  first = lines.find_where(line => line.starts_with("  ") and line[2] != ' ') else return false
  lines[first..].any(line => line.contains(freeze))
}

fn check_choice_of_sample(options: Str) {
  scenes = scenes_printed("{options} --transcript")
  frozen = scenes.filter(scene => scene.starts_with("Visitor ") and scene.contains(freeze))
  [sample] = scenes_printed(options) else panic("a report has one sample")
  expect frozen.is_empty() or sample.contains(freeze)
  expect sample
    == (frozen.first_where(scene => has_freeze_after_line(scene))
      else frozen.last()
      else scenes.last())
}

type FewCards = Int where 1 <= it <= 12
type Room = Int where 0 <= it <= 1500
type FewVisitors = Int where 0 <= it <= 6

test "the sample is the transcript's first freeze in mid-prophecy, or its last in a reading" (
  cards: FewCards,
  space: Room,
  visitors: FewVisitors,
  seed: Int,
) with scenarios {
  with_tool(() => {
    check_choice_of_sample("--cards {cards} --space {space} --visitors {visitors} --seed {seed}")
  })
}

// Drawn sessions seldom have only early freezes. Seed 9 has two in 1,200 bytes, and a calm ending.
test "so it is in a range of spaces that fill just once or twice" with scenarios {
  with_tool(() => {
    check_choice_of_sample(
      "--cards 3 --space {100 * each(8..=16)} --visitors 6 --seed {each(0..10)}"
    )
  })
}

test "--transcript prints every visitor, and the same summary" with scenarios {
  with_tool(() => {
    output = run_command("--cards 100 --space 2000 --visitors 5 --transcript").stdout
    expect output.count("Before the first visitor:\n") == 1 and output.count("\nVisitor ") == 5
    expect output.count("old search: frozen") == 3 and output.count("back-links: frozen") == 5
    expect output.cut_text("Fortunes told").1
      == small_report.utf8_lossy().cut_text("Fortunes told").1
  })
}

test "a statement that collects twice is shown with both of its pauses" with scenarios {
  with_tool(() => {
    output = run_command("--cards 100 --space 510").stdout
    expect output.contains("by the clock                    171 ms")
    expect output.contains(
      "      . . . old search: frozen for 168 ms . . .\n"
        + "      . . . old search: frozen for 171 ms . . .\n"
        + "      . . . old search: out of string space . . .\n"
    )
  })
}

test "a session that never fills the space says so" with scenarios {
  with_tool(() => {
    expect run_command("--cards 1 --visitors 0")
      == CommandResult { stdout: no_visitors_report.utf8_lossy() }
  })
}

test "the descriptors and the string space have to fit in RAM" with scenarios {
  with_tool(() => {
    expect run_command("--cards 1 --visitors 1 --space 65268").exit_code == 0
    expect run_command("--cards 1 --visitors 1 --space 65269") == CommandResult {
      exit_code: 2,
      stderr: "freeze: with --cards 1, RAM only has room for --space 65268 (see --help)\n",
    }

    expect run_command(each("--cards 0", "--cards 21758", "--space -1", "--visitors -1")).exit_code
      == 2
  })
}

test "the teller's options have the defaults that --help gives" with scenarios {
  with_tool(() => {
    expect run_command("--space 0").stdout.contains("2,500 cards, 200 visitors, seed 1979.")

    help = run_command("--help").stdout
    expect ["2500", "200", "1979"].all(value => help.contains("({value} by default)"))
  })
}

// The tests below are of --run.

// Each NAME.bas has its whole report in NAME.out.
const samples = embed "../test/programs/"

fn sample_file(name: Str) -> [u8] {
  (samples.first_where(file => file.0 == name) else panic("there's no such sample")).1
}

fn check_sample(name: Str, options: Str = "", exit_code: u8 = 0) {
  with_tool(() => {
    write_file("{name}.bas", sample_file("{name}.bas"))
    expect run_command("--run {name}.bas {options}")
      == CommandResult { exit_code, stdout: sample_file("{name}.out").utf8_lossy() }
  })
}

fn run_source(source: Str, options: Str = "") -> CommandResult {
  write_file("my.bas", source)
  run_command("--run my.bas {options}")
}

fn refusal(reason: Str) -> CommandResult {
  CommandResult { exit_code: 2, stderr: "freeze: {reason}\n" }
}

test "--run refuses the teller's options, even with their defaults" with scenarios {
  with_tool(() => {
    option = each("--cards 2500", "--visitors 200", "--seed 1979", "--transcript")
    expect run_source("10 PRINT A$", option) == refusal(
      "--run can't be given with --cards, --visitors, --seed or --transcript (see --help)"
    )
  })
}

test "a file that can't be read is refused, and so is a mistake, before anything runs"
    with scenarios {
  with_tool(() => {
    expect run_command("--run lost.bas") == refusal("lost.bas: no such file or folder")
    expect run_source("10 PRINT A$\n\n20 GOTO 10\n") == refusal("my.bas:3: expected a statement")
  })
}

test "a program's descriptors and the string space have to fit in RAM" with scenarios {
  with_tool(() => {
    expect run_source("10 PRINT A$", "--space 65274").exit_code == 0
    expect run_source("10 PRINT A$", "--space 65275")
      == refusal("my.bas: with 1 variable, RAM only has room for --space 65274")
  })
}

test "so do an array's, and no --space is suggested if none would fit" with scenarios {
  with_tool(() => {
    expect run_source("10 DIM A$(9999)\n20 B$ = \"X\"\n")
      == refusal("my.bas: with 10,001 variables, RAM only has room for --space 35274")
    expect run_source("10 DIM A$(21758)\n20 PRINT A$(21758)", "--space 0").exit_code == 0
    expect run_source("10 DIM A$(21758)")
      == refusal("my.bas: with 21,759 variables, RAM only has room for --space 0")
    expect run_source("10 DIM A$(21759)", "--space 0")
      == refusal("my.bas: RAM has no room for the descriptors of 21,760 variables")
    expect run_source("10 DIM A$(65535)\n20 A$(65535)=B$\n30 OOPS")
      == refusal("my.bas:3: expected a statement")
  })
}

test "a subscript that would ever be out of range is refused" with scenarios {
  source = "10 PRINT \"HELLO\"\n20 DIM A$(9)\n\n30 FOR I = 0 TO 10\n40 A$(I) = \"X\"\n50 NEXT\n"
  with_tool(() => {
    expect run_source(source) == refusal("my.bas:5: this subscript goes past the end of its array")
  })
}

test "a program that does nothing still has its figures" with scenarios {
  check_sample("empty", "--space 0")
}

test "FRE freezes the old machine for minutes, even with no garbage" with scenarios {
  check_sample("freeze")
}

test "a dump shows the garbage that each + leaves, and FRE clears it" with scenarios {
  check_sample("heron", "--space 48")
}

test "a dump names the elements of an array, and leaves out empty strings" with scenarios {
  check_sample("join", "--space 26")
}

test "a machine that has run out still shows its string space" with scenarios {
  check_sample("tight", "--space 16", exit_code: 1)
}

test "a join of over 255 bytes stops both machines, and nothing more is run" with scenarios {
  check_sample("long", exit_code: 1)
}

test "what a CUT gives up is garbage, which FRE frees" with scenarios {
  check_sample("cut", "--space 32")
}

test "a CUT leaves a short string alone, and a CUT to 0 empties its variable" with scenarios {
  check_sample("ends", "--space 32")
}

test "a CUT needs no free space, and makes room for a later LET" with scenarios {
  check_sample("full", "--space 24")
}

test "an array's elements can be cut in a loop, more than once" with scenarios {
  check_sample("names")
}

test "a CUT of one byte leaves a filler, and a CUT of two an empty dead string" with scenarios {
  check_sample("trim", "--space 20")
}

test "a DIM in a loop clears nothing, and only the links may need a collection" with scenarios {
  check_sample("again", "--space 24")
}

test "a machine that has stopped skips CUT" with scenarios {
  check_sample("stop", "--space 20", exit_code: 1)
}

test "a faulty CUT is refused before anything runs" with scenarios {
  with_tool(() => {
    expect run_source("10 PRINT \"HELLO\"\n20 CUT A$ 3\n") == refusal("my.bas:2: expected a comma")
    expect run_source("10 A$ = \"HERON\"\n20 PRINT A$\n30 CUT \"HERON\", 1\n")
      == refusal("my.bas:3: expected a variable, such as A$")

    source = "10 DIM N$(3)\n20 PRINT \"HELLO\"\n30 FOR I = 0 TO 4\n40 CUT N$(I), 5\n50 NEXT\n"
    expect run_source(source) == refusal("my.bas:4: this subscript goes past the end of its array")
  })
}

test "a mistake in a loop is named, and not the loop's FOR" with scenarios {
  (lines, reason) = each(
    ("20 FORTUNE$ = \"X\"\n30 NEXT\n", "2: expected ="),
    ("20 FOR J=1 TO 9: NEXT\n30 NEXT\n", "2: expected the end of the line"),
    ("20 PRINT \"X\"\n30\tNEXT I\n", "3: expected a statement"),
    ("20 PRINT \"X\": NEXT I\n", "2: expected the end of the line"),
    ("20 FOR J=1 TO 2\n30 PRINT \"X\"\n40 NEXT J,I\n", "4: expected the end of the line"),
    ("20 PRINT \"X\"\n30 PRINT\n", "3: expected a variable, or text in quotes"),
  )

  with_tool(() => {
    expect run_source("10 FOR I = 1 TO 2\n{lines}") == refusal("my.bas:{reason}")
  })
}

test "a line may end in CR alone, even after a REM" with scenarios { check_sample("cr") }

test "each kind of line end counts once in a refusal's place" with scenarios {
  source = "10 REM MIXED ENDS\r\n20 PRINT \"A\"\r\r"
    + "30 FOR I=1 TO 2\n40 FOR J=1 TO 2\r50 FOR K=1 TO 2\r60 NEXT\r"
  with_tool(() => {
    expect run_source(source) == refusal("my.bas:4: this FOR has no NEXT")
  })
}

test "a file may begin with a byte-order mark" with scenarios { check_sample("mark") }

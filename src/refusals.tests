// Everything that the command refuses with exit code 2, before it runs anything. basic.tests has
// more on the mistakes in a program's text.
import server/scenarios { CommandResult, run_command, write_file }
import ./main { with_tool }

fn run_source(source: Str, options: Str = "") -> CommandResult {
  write_file("my.bas", source)
  run_command("--run my.bas {options}")
}

fn refusal(reason: Str) -> CommandResult {
  CommandResult { exit_code: 2, stderr: "freeze: {reason}\n" }
}

// Options

test "an option that's out of range is refused" with scenarios {
  with_tool(() => {
    expect run_command(each("--cards 0", "--cards 21758", "--space -1", "--visitors -1")).exit_code
      == 2
  })
}

test "--run refuses the teller's options, even with their defaults" with scenarios {
  with_tool(() => {
    option = each("--cards 2500", "--visitors 200", "--seed 1979", "--transcript")
    expect run_source("10 PRINT A$", option) == refusal(
      "--run can't be given with --cards, --visitors, --seed or --transcript (see --help)"
    )
  })
}

// Room in RAM

test "a deck's descriptors and the string space have to fit in RAM" with scenarios {
  with_tool(() => {
    expect run_command("--cards 1 --visitors 1 --space 65268").exit_code == 0
    expect run_command("--cards 1 --visitors 1 --space 65269") == CommandResult {
      exit_code: 2,
      stderr: "freeze: with --cards 1, RAM only has room for --space 65268 (see --help)\n",
    }
  })
}

test "a program's descriptors and the string space have to fit in RAM" with scenarios {
  with_tool(() => {
    expect run_source("10 PRINT A$", "--space 65274").exit_code == 0
    expect run_source("10 PRINT A$", "--space 65275")
      == refusal("my.bas: with 1 variable, RAM only has room for --space 65274")
  })
}

test "an array has to fit in RAM, and no --space is suggested if none would do" with scenarios {
  with_tool(() => {
    expect run_source("10 DIM A$(9999)\n20 B$ = \"X\"\n")
      == refusal("my.bas: with 10,001 variables, RAM only has room for --space 35274")
    expect run_source("10 DIM A$(21758)\n20 PRINT A$(21758)", "--space 0").exit_code == 0
    expect run_source("10 DIM A$(21758)")
      == refusal("my.bas: with 21,759 variables, RAM only has room for --space 0")
    expect run_source("10 DIM A$(21759)", "--space 0")
      == refusal("my.bas: RAM has no room for the descriptors of 21,760 variables")
    expect run_source("10 DIM A$(65535)\n20 A$(65535)=B$\n30 OOPS")
      == refusal("my.bas:3: expected a statement")
  })
}

// Files, and mistakes in them

test "a file that can't be read is refused, and so is a mistake, before anything runs"
    with scenarios {
  with_tool(() => {
    expect run_command("--run lost.bas") == refusal("lost.bas: no such file or folder")
    expect run_source("10 PRINT A$\n\n20 GOTO 10\n") == refusal("my.bas:3: expected a statement")
  })
}

test "a subscript that would ever be out of range is refused" with scenarios {
  source = "10 PRINT \"HELLO\"\n20 DIM A$(9)\n\n30 FOR I = 0 TO 10\n40 A$(I) = \"X\"\n50 NEXT\n"
  with_tool(() => {
    expect run_source(source) == refusal("my.bas:5: this subscript goes past the end of its array")
  })
}

test "a faulty CUT is refused before anything runs" with scenarios {
  with_tool(() => {
    expect run_source("10 PRINT \"HELLO\"\n20 CUT A$ 3\n") == refusal("my.bas:2: expected a comma")
    expect run_source("10 A$ = \"HERON\"\n20 PRINT A$\n30 CUT \"HERON\", 1\n")
      == refusal("my.bas:3: expected a variable, such as A$")

    source = "10 DIM N$(3)\n20 PRINT \"HELLO\"\n30 FOR I = 0 TO 4\n40 CUT N$(I), 5\n50 NEXT\n"
    expect run_source(source) == refusal("my.bas:4: this subscript goes past the end of its array")
  })
}

test "a mistake in a loop is named, and not the loop's FOR" with scenarios {
  (lines, reason) = each(
    ("20 FORTUNE$ = \"X\"\n30 NEXT\n", "2: expected ="),
    ("20 FOR J=1 TO 9: NEXT\n30 NEXT\n", "2: expected the end of the line"),
    ("20 PRINT \"X\"\n30\tNEXT I\n", "3: expected a statement"),
    ("20 PRINT \"X\": NEXT I\n", "2: expected the end of the line"),
    ("20 FOR J=1 TO 2\n30 PRINT \"X\"\n40 NEXT J,I\n", "4: expected the end of the line"),
    ("20 PRINT \"X\"\n30 PRINT\n", "3: expected a variable, or text in quotes"),
  )

  with_tool(() => {
    expect run_source("10 FOR I = 1 TO 2\n{lines}") == refusal("my.bas:{reason}")
  })
}

test "each kind of line end counts once in a refusal's place" with scenarios {
  source = "10 REM MIXED ENDS\r\n20 PRINT \"A\"\r\r"
    + "30 FOR I=1 TO 2\n40 FOR J=1 TO 2\r50 FOR K=1 TO 2\r60 NEXT\r"
  with_tool(() => {
    expect run_source(source) == refusal("my.bas:4: this FOR has no NEXT")
  })
}

// These tests run the programs in test/programs/ through --run, on a simulated machine.
import server/scenarios { CommandResult, run_command, write_file }
import ./main { with_tool }

// Each NAME.bas has its whole report in NAME.out.
const programs = embed "../test/programs/"

fn program_file(name: Str) -> [u8] {
  (programs.first_where(file => file.0 == name) else panic("there's no such file")).1
}

fn check_program(name: Str, options: Str = "", exit_code: u8 = 0) {
  with_tool(() => {
    write_file("{name}.bas", program_file("{name}.bas"))
    expect run_command("--run {name}.bas {options}")
      == CommandResult { exit_code, stdout: program_file("{name}.out").utf8_lossy() }
  })
}

test "a program that does nothing still has its figures" with scenarios {
  check_program("empty", "--space 0")
}

test "FRE freezes the old machine for minutes, even with no garbage" with scenarios {
  check_program("freeze")
}

test "a DIM in a loop clears nothing, and only the links may need a collection" with scenarios {
  check_program("again", "--space 24")
}

test "a dump shows the garbage that each + leaves, and FRE clears it" with scenarios {
  check_program("heron", "--space 48")
}

test "a dump names the elements of an array, and leaves out empty strings" with scenarios {
  check_program("join", "--space 26")
}

test "what a CUT gives up is garbage, which FRE frees" with scenarios {
  check_program("cut", "--space 32")
}

test "a CUT leaves a short string alone, and a CUT to 0 empties its variable" with scenarios {
  check_program("ends", "--space 32")
}

test "a CUT of one byte leaves a filler, and a CUT of two an empty dead string" with scenarios {
  check_program("trim", "--space 20")
}

test "a CUT needs no free space, and makes room for a later LET" with scenarios {
  check_program("full", "--space 24")
}

test "an array's elements can be cut in a loop, more than once" with scenarios {
  check_program("names")
}

test "a machine that has run out still shows its string space" with scenarios {
  check_program("tight", "--space 16", exit_code: 1)
}

test "adding to a string needs three times its length, whatever seems to be spare" with scenarios {
  check_program("grow", "--space 300", exit_code: 1)
}

test "a join of over 255 bytes stops both machines, and nothing more is run" with scenarios {
  check_program("long", exit_code: 1)
}

test "a machine that has stopped skips CUT" with scenarios {
  check_program("stop", "--space 20", exit_code: 1)
}

test "a line may end in CR alone, even after a REM" with scenarios { check_program("cr") }

test "a file may begin with a byte-order mark" with scenarios { check_program("mark") }

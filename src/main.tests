// These tests run the teller through the real main, on a simulated machine. The command's other
// tests are in sample.tests, own_program.tests and refusals.tests.
import server/scenarios { CommandResult, run_command }

const default_report: [u8] = embed "../test/default.out"
const small_report: [u8] = embed "../test/small.out"
const transcript_report: [u8] = embed "../test/transcript.out"
const no_room_report: [u8] = embed "../test/no_room_for_links.out"
const no_visitors_report: [u8] = embed "../test/no_visitors.out"

pub fn with_tool(scene: fn()) { scenarios.run(main, autostart: false, scene) }

test "the whole report with no options" with scenarios {
  with_tool(() => {
    expect run_command("") == CommandResult { stdout: default_report.utf8_lossy() }
  })
}

test "the teller's options have the defaults that --help gives" with scenarios {
  with_tool(() => {
    expect run_command("--space 0").stdout.contains("2,500 cards, 200 visitors, seed 1979.")

    help = run_command("--help").stdout
    expect ["2500", "200", "1979"].all(value => help.contains("({value} by default)"))
  })
}

test "the whole report for a small deck" with scenarios {
  with_tool(() => {
    expect run_command("--cards 100 --space 2000 --visitors 5")
      == CommandResult { stdout: small_report.utf8_lossy() }
  })
}

test "a session that never fills the space says so" with scenarios {
  with_tool(() => {
    expect run_command("--cards 1 --visitors 0")
      == CommandResult { stdout: no_visitors_report.utf8_lossy() }
  })
}

test "the whole report with a transcript, in which both machines pause often" with scenarios {
  with_tool(() => {
    expect run_command("--cards 3 --space 260 --visitors 2 --seed 5 --transcript")
      == CommandResult { stdout: transcript_report.utf8_lossy() }
  })
}

test "--transcript prints every visitor, and the same summary" with scenarios {
  with_tool(() => {
    output = run_command("--cards 100 --space 2000 --visitors 5 --transcript").stdout
    expect output.count("Before the first visitor:\n") == 1 and output.count("\nVisitor ") == 5
    expect output.count("old search: frozen") == 3 and output.count("back-links: frozen") == 5
    expect output.cut_text("Fortunes told").1
      == small_report.utf8_lossy().cut_text("Fortunes told").1
  })
}

test "a statement that collects twice is shown with both of its pauses" with scenarios {
  with_tool(() => {
    output = run_command("--cards 100 --space 510").stdout
    expect output.contains("by the clock                    171 ms")
    expect output.contains(
      "      . . . old search: frozen for 168 ms . . .\n"
        + "      . . . old search: frozen for 171 ms . . .\n"
        + "      . . . old search: out of string space . . .\n"
    )
  })
}

test "the whole report when the strings fit and their links don't" with scenarios {
  with_tool(() => {
    expect run_command("--space 30000")
      == CommandResult { exit_code: 1, stdout: no_room_report.utf8_lossy() }
  })
}

test "running out of space is reported for each machine, and exits with 1" with scenarios {
  with_tool(() => {
    links_only = run_command("--cards 200 --space 2400 --visitors 1")
    expect links_only.exit_code == 1
    expect links_only.stdout.contains("?OUT OF STRING SPACE (back-links) while naming the cards.")
    expect links_only.stdout.count("?OUT OF") == 1 and not links_only.stdout.contains("the same")

    both = run_command("--cards 1 --space 0")
    expect both.exit_code == 1 and both.stdout.count("?OUT OF") == 2
  })
}

test "running out in a reading is reported for the right machine and visitor" with scenarios {
  with_tool(() => {
    result = run_command("--cards 12 --space 290 --visitors 14 --seed 1 --transcript")
    expect result.exit_code == 1
    expect result.stdout.lines().last_items(4) == [
      "?OUT OF STRING SPACE (back-links) during visitor 13's reading.",
      "That machine stopped there, so its figures cover only part of the session.",
      "Both machines told the same 12 fortunes.",
      "Checked: every live string is intact, and every back-link leads to its owner.",
    ]

    stops = result.stdout.split_text("\n\n").filter(scene => scene.contains("out of string space"))
    expect stops.size == 1 and stops[0].starts_with("Visitor 13:\n")
    expect stops[0].contains(". . . back-links: out of string space . . .")
  })
}

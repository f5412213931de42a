import sim

fn describe(event: Event) -> Text {
  match event {
    :printed(text) => text.utf8_lossy()
    :pause(design, _, line) => "{design.name} pauses in {line}"
    :bytes_free(design, count) => "{design.name} has {count} free"
    :dump(design, _, line) => "{design.name} dumps in {line}"
    :stopped(design, stop) => "{design.name} {stop.reason.name} in {stop.place}"
  }
}

fn events_of(source: Str, space_bytes: Size = 1000) -> (List<Text>, Pair<Number>) {
  var events = List<Text>()
  outcome = run(basic.parse(source), space_bytes, event => events.push(describe(event)))
  (events, outcome)
}

test "a variable starts empty, and each line is printed once for both machines" {
  (events, outcome) = events_of("1 PRINT A$\n2 A$=\"HA\"\n3 A$=A$+B$+A$\n4 PRINT A$\n5 PRINT \"!\"")
  expect events == ["", "HAHA", "!"]
  expect outcome.searched.outputs == 3 and outcome.linked.outputs == 3
}

test "each collection is shown, the old machine's first, and the one with room carries on" {
  (events, outcome) = events_of("1 A$=\"OWL\"\n2 A$=\"EEL\"\n3 A$=\"A\"+\"B\"+\"C\"\n4 PRINT A$", 8)
  expect events == [
    "linked pauses in 2",
    "linked out_of_space in 2",
    "searched pauses in 3",
    "searched pauses in 3",
    "ABC",
  ]

  expect outcome.searched.outputs == 1 and outcome.linked.outputs == 0
  expect outcome.linked.machine.space.text(0) == "OWL"
}

test "a machine stops for whichever it meets first, and the run ends when both have" {
  source = "1 A$=\"{"X".repeat(200)}\"\n2 B$=A$+A$\n3 PRINT \"NEVER\""
  expect events_of(source, 400).0
    == ["searched string_too_long in 2", "linked pauses in 2", "linked out_of_space in 2"]

  // Neither has room for this join, but its length is looked at first.
  expect events_of(source, 404).0
    == ["searched string_too_long in 2", "linked string_too_long in 2"]
}

test "a machine that has stopped skips FRE" {
  expect events_of("1 FRE\n2 A$=\"OWL\"\n3 FRE", 4).0 == [
    "searched pauses in 1",
    "searched has 4 free",
    "linked pauses in 1",
    "linked has 4 free",
    "linked pauses in 2",
    "linked out_of_space in 2",
    "searched pauses in 3",
    "searched has 1 free",
  ]
}

test "dumps change nothing, not even in the free space" {
  statements = ["A$=\"OWL\"", "B$=A$+A$", "A$=B$+\"S\"", "FRE", "B$=A$+A$+A$", "PRINT B$"]
  var plain = "", watched = ""
  for at, statement in statements {
    plain.add("{at}0 {statement}\n")
    watched.add("{at}0 {statement}\n{at}5 DUMP\n")
  }

  space_bytes = each(0..60)
  (events, outcome) = events_of(watched, space_bytes)
  (plain_events, plain_outcome) = events_of(plain, space_bytes)
  expect events.filter(event => not event.contains("dumps")) == plain_events
  expect outcome == plain_outcome
}

test "a loop includes both its numbers, and an inner one starts afresh" {
  source = "1 FORI=1TO2\n2 FORJ=65533TO65535\n3 A$=A$+\"X\"\n4 NEXT\n5 PRINTA$\n6 NEXT"
  expect events_of(source).0 == ["XXX", "XXXXXX"]
}

test "a subscript follows its own loop, and a DIM in a loop clears nothing" {
  source = """
    10 FOR I = 1 TO 2
    20 DIM A$(2)
    30 FOR Z = 0 TO 1
    40 A$(I) = A$(I) + "<" + A$(Z) + ">"
    50 NEXT Z
    60 NEXT I
    70 PRINT A$(1)
    80 PRINT A$(2)
    """

  expect events_of(source).0 == ["<><<>>", "<><<><<>>>"]
}

test "the deepest loops end as soon as both machines have stopped" {
  var source = ""
  for depth in 0..26 {
    source.add("{depth} FOR {Char(u8('A') + u8(depth))} = 0 TO 65535\n")
  }

  source.add("50 A$ = \"X\"\n")
  for depth in 0..26 { source.add("{100 + depth} NEXT\n") }
  expect events_of(source, 0).0.last() == "linked out_of_space in 50"
}

// The tests below spoil a machine, to see that each check is made and can fail.

fn holding_owls() -> Interpreter {
  var interpreter = Interpreter(2, 100)
  for variable in 0..2 {
    interpreter.let(variable, [Part.of("OWL")], 1, _ => {})
  }

  interpreter
}

fn spoiled(design: Design, variable: Slot) -> Interpreter {
  var interpreter = holding_owls()
  edit side = if design is :searched { interpreter.runs.searched } else { interpreter.runs.linked }
  pair.spoil_string(edit side, variable, "EEL")
  interpreter
}

// The message of the panic that the rest of a program ends in, if it does.
fn panic_in(source: Str, interpreter: Interpreter) -> Text? {
  pair.panic_message(() => {
    var rest = copy interpreter
    rest.run_lines(basic.parse(source).lines, _ => {})
    _ = rest.finish()
  })
}

const too_long = "1 A$=\"{"X".repeat(255)}\"+\"X\""

test "the interpreter notices a changed string on either machine, at the end or on stopping" {
  source = each("", too_long)
  expect panic_in(source, holding_owls()) is none

  sim.allow_panics(1)
  expect panic_in(source, spoiled(each(Design.all), each(0..2))) == "a live string has changed"
}

test "the interpreter notices a wrong line on either machine, before it's printed" {
  sim.allow_panics(1)
  expect panic_in("1 PRINT A$", spoiled(each(Design.all), 0)) == "a machine printed the wrong line"
}

test "the interpreter notices a back-link that leads to the wrong descriptor" {
  var interpreter = holding_owls()
  pair.misdirect_link(edit interpreter.runs.linked, 0)
  sim.allow_panics(1)
  expect panic_in("", interpreter) == "the string space is damaged"
}

fn mistake_in(source: [u8]) -> (Int, Problem)? {
  _ = parse(source) catch mistake { return (mistake.place, mistake.problem) }
  none
}

fn variable(slot: Size) -> Operand { :variable(Variable { slot }) }

test "variables get descriptors in order of first mention" {
  program = parse("10 LET Z$ = A1$ + \"EEL\" + Z$\n20 PRINT AB$\n")
  expect program.variables == 3
  expect program.lines == [
    Line {
      number: 10,
      statement: :let(Variable { slot: 0 }, [variable(1), :literal("EEL"), variable(0)]),
    },
    Line { number: 20, statement: :print(variable(2)) },
  ]
}

test "LET, spaces, blank lines and the last line's end are optional" {
  source = each(
    "0A$=B$+\" X \"\n65535PRINTA$",
    "0LETA$=B$+\" X \"\r\n\r\n65535PRINTA$\r\n",
    "\n \t\n  000  LET  A$  =  B$  +  \" X \"  \n065535 PRINT A$ \n  ",
  )

  expect parse(source).lines == parse("0 LET A$ = B$ + \" X \"\n65535 PRINT A$\n").lines
}

test "a name may begin as a keyword does" {
  expect parse("1 LE$=RE$\n2 LETLE$=PR$\n3 RE$=T$\n4 PRINTT$").variables == 4
}

test "a REM may hold anything, and mentions no variable" {
  program = parse(concat(["1 REM\n2 REMARK A$ = \"\t\r", [0, 0xff], "\n3 REM$=B$"]))
  expect program.lines.is_empty() and program.variables == 0
}

test "text in quotes is up to 255 printable characters" {
  expect mistake_in("1 PRINT \"{"~".repeat(255)}\"") is none
  expect mistake_in("1 PRINT \"{"~".repeat(256)}\"") == (1, :long_literal)

  byte = u8(each(0, 9, 13, 31, 127, 128, 255))
  expect mistake_in(concat(["1 PRINT \"", [byte], "\""])) == (1, :unprintable)
}

test "a bad line is refused by its place in the file" {
  (line, problem) = each(
    ("PRINT A$", Problem.no_number),
    ("-20 PRINT A$", :no_number),
    ("65536 REM", :no_number),
    ("99999999999999999999 REM", :no_number),
    ("10 REM", :out_of_order),
    ("9 REM", :out_of_order),
    ("20", :no_statement),
    ("20 print A$", :no_statement),
    ("20\tPRINT A$", :no_statement),
    ("2 0 PRINT A$", :out_of_order),
    ("20 ABC$ = A$", :no_statement),
    ("20 A $ = B$", :no_statement),
    ("20 LET \"A\" = B$", :no_variable),
    ("20 A$ B$", :no_equals),
    ("20 A$ =", :no_part),
    ("20 A$ = B$ +", :no_part),
    ("20 PRINT", :no_part),
    ("20 PRINT 1$", :no_part),
    ("20 PRINT \"OWL", :no_closing_quote),
    ("20 PRINT \"A\"\"B\"", :trailing_text),
    ("20 PRINT A$ + B$", :trailing_text),
    ("20 PRINT A$\r30 REM", :trailing_text),
  )

  expect mistake_in("10 REM\r\n\n{line}\nALSO BAD\n") == (3, problem)
}

fn mistake_in(source: [u8]) -> (Int, Problem)? {
  _ = parse(source) catch mistake { return (mistake.place, mistake.problem) }
  none
}

fn variable(slot: Size) -> Operand { :variable(Variable { slot }) }

test "variables get descriptors in order of first mention" {
  program = parse("10 LET Z$ = A1$ + \"EEL\" + Z$\n20 PRINT AB$\n")
  expect program.variables == 3
  expect program.lines == [
    Line {
      number: 10,
      statement: :let(Variable { slot: 0 }, [variable(1), :literal("EEL"), variable(0)]),
    },
    Line { number: 20, statement: :print(variable(2)) },
  ]
}

test "LET, spaces, blank lines and the last line's end are optional" {
  source = each(
    "0A$=B$+\" X \"\n65535PRINTA$",
    "0LETA$=B$+\" X \"\r\n\r\n65535PRINTA$\r\n",
    "\n \t\n  000  LET  A$  =  B$  +  \" X \"  \n065535 PRINT A$ \n  ",
  )

  expect parse(source).lines == parse("0 LET A$ = B$ + \" X \"\n65535 PRINT A$\n").lines
}

test "a name may begin as a keyword does" {
  expect parse("1 LE$=RE$\n2 LETLE$=PR$\n3 RE$=T$\n4 PRINTT$").variables == 4
}

test "a REM may hold anything but a line end, and mentions no variable" {
  program = parse(concat(["1 REM\n2 REMARK A$ = \"\t", [0, 0xff], "\n3 REM$=B$"]))
  expect program.lines.is_empty() and program.variables == 0
}

test "text in quotes is up to 255 printable characters" {
  expect mistake_in("1 PRINT \"{"~".repeat(255)}\"") is none
  expect mistake_in("1 PRINT \"{"~".repeat(256)}\"") == (1, :long_literal)

  byte = u8(each(0, 9, 31, 127, 128, 255))
  expect mistake_in(concat(["1 PRINT \"", [byte], "\""])) == (1, :unprintable)
}

test "a line ends even in a REM or inside quotes" {
  end = each("\n", "\r\n", "\r")
  expect mistake_in("1 REM A{end}B") == (2, :no_number)
  expect mistake_in("1 PRINT \"{end}\"") == (1, :no_closing_quote)
  expect mistake_in("1 PRINT A${end}2 REM") is none
}

test "a bad line is refused by its place in the file" {
  (line, problem) = each(
    ("PRINT A$", Problem.no_number),
    ("-20 PRINT A$", :no_number),
    ("65536 REM", :no_number),
    ("99999999999999999999 REM", :no_number),
    ("10 REM", :out_of_order),
    ("9 REM", :out_of_order),
    ("20", :no_statement),
    ("20 print A$", :no_statement),
    ("20\tPRINT A$", :no_statement),
    ("2 0 PRINT A$", :out_of_order),
    ("20 ABC$ = A$", :no_statement),
    ("20 A $ = B$", :no_statement),
    ("20 LET \"A\" = B$", :no_variable),
    ("20 A$ B$", :no_equals),
    ("20 A$ =", :no_part),
    ("20 A$ = B$ +", :no_part),
    ("20 CUT", :no_variable),
    ("20 CUT$ = A$", :no_variable),
    ("20 CUT A$", :no_comma),
    ("20 CUT A$ + B$, 1", :no_comma),
    ("20 CUT A$,", :no_number),
    ("20 CUT A$, -1", :no_number),
    ("20 CUT A$, I", :no_number),
    ("20 CUT A$, 65536", :no_number),
    ("20 CUT A$(0), 1", :undeclared),
    ("20 CUT A$, 1, 2", :trailing_text),
    ("20 PRINT", :no_part),
    ("20 PRINT 1$", :no_part),
    ("20 PRINT \"OWL", :no_closing_quote),
    ("20 PRINT \"A\"\"B\"", :trailing_text),
    ("20 PRINT A$ + B$", :trailing_text),
  )

  expect mistake_in("10 REM\r\n\n{line}\nALSO BAD\n") == (3, problem)
}

// Numbers the statements, which are separated by semicolons, so that each one's number is its
// place.
fn numbered(statements: Str) -> Text {
  var source = ""
  for at, statement in statements.split(';').list() { source.add("{at + 1} {statement}\n") }
  source
}

test "loops nest, and a NEXT needn't name its loop" {
  inner = Statement.repeat(Loop { letter: 0, first: 7, last: 7 }, [
    Line { number: 3, statement: :print(:literal("X")) },
  ])

  outer = Statement.repeat(Loop { letter: 19, first: 0, last: 65_535 }, [
    Line { number: 2, statement: inner },
  ])

  expect parse(numbered("FORT=0TO65535;FOR A = 7 TO 7;PRINT \"X\";NEXT;NEXTT")).lines
    == [Line { number: 1, statement: outer }]
}

test "a letter is free again after its loop" {
  expect parse(numbered("FOR I=1 TO 2;NEXT;FOR I=1 TO 3;NEXT I")).lines.size == 2
}

test "a faulty FOR or NEXT is named, and not the rest of its loop" {
  (statements, place, problem) = each(
    ("FOR I=2 TO 1;NEXT", 1, Problem.backward_loop),
    ("FOR I=1 TO 65536;NEXT", 1, :no_number),
    ("FOR I=1 2;NEXT", 1, :no_to),
    ("FOR IJ=1 TO 2;NEXT", 1, :no_equals),
    ("FOR I=1 TO 2 STEP 1;NEXT", 1, :trailing_text),
    ("FOR I=1 TO 2;FOR i=1 TO 2;NEXT i;NEXT", 2, :no_letter),
    ("FOR I=1 TO 2;FOR I=1 TO 2;NEXT I;NEXT I", 2, :letter_in_use),
    ("FOR I=1 TO 2;NEXT;NEXT", 3, :stray_next),
    ("FOR I=1 TO 2;NEXT J", 2, :wrong_next),
    ("FOR I=1 TO 2;NEXT I$", 2, :trailing_text),
    ("FOR I=1 TO 2;FOR J=1 TO 2;NEXT I;NEXT J", 3, :wrong_next),
    ("FOR I=1 TO 2;FOR J=1 TO 2;NEXT I", 3, :wrong_next),
    ("FOR I=1 TO 2;OOPS;NEXT", 2, :no_statement),
    ("FOR I=1 TO 2;NEXT;FOR I=1 TO 2;OOPS", 4, :no_statement),
  )

  expect mistake_in(numbered(statements)) == (place, problem)
}

expect mistake_in("1 FOR I=1 TO 2\nNEXT") == (2, :no_number)

test "an unclosed loop names its FOR, if the file has no other mistake" {
  (statements, place) = each(
    ("REM;FOR I=1 TO 2", 2),
    ("FOR I=1 TO 2;REM NEXT", 1),
    ("FOR I=1 TO 2;FOR J=1 TO 2", 1),
    ("FOR I=1 TO 2;FOR J=1 TO 2;NEXT", 1),
    ("FOR I=1 TO 2;NEXT;FOR I=1 TO 2", 3),
  )

  expect mistake_in(numbered(statements)) == (place, :unclosed_loop)
  expect mistake_in(numbered("OOPS;{statements}")) == (1, :no_statement)
}

test "an array gets all its descriptors at its DIM, apart from the variable of the same name" {
  program = parse(numbered("B$=B$;DIMA$(9);A$=A$(0)+A$ ( 9 );FORC=0TO9;PRINTA$(C);NEXT"))
  expect program.variables == 12
  expect program.lines[1].statement == :let(Variable { slot: 11 }, [variable(1), variable(10)])
  expect program.lines[2].statement is :repeat(_, body)
    and body[0].statement == :print(:variable(Variable { slot: 1, subscript: 2 }))
}

test "an array is declared once, above any use, and no subscript can leave it" {
  (statements, place, problem) = each(
    ("DIM B$", 2, Problem.no_array),
    ("DIM (9)", 2, :no_array),
    ("DIM B$(9", 2, :no_parenthesis),
    ("DIM B$(1),C$(1)", 2, :trailing_text),
    ("FOR I=1 TO 1;DIM B$(I);NEXT", 3, :no_number),
    ("DIM A$(9)", 2, :declared_twice),
    ("B$=A$;PRINT B$(0);DIM B$(9)", 3, :undeclared),
    ("PRINT A$()", 2, :no_number),
    ("PRINT A$(1", 2, :no_parenthesis),
    ("PRINT A$(10)", 2, :out_of_range),
    ("FOR I=0 TO 10;FOR J=0 TO 9;A$(J)=A$(I);NEXT;NEXT", 4, :out_of_range),
    ("FOR I=0 TO 9;NEXT;A$(I)=B$", 4, :no_such_loop),
  )

  expect mistake_in(numbered("DIM A$(9);{statements}")) == (place, problem)
}

expect parse(numbered("B$=B$;DIM A$(1);A$=B1$")).names() == ["B$", "A$(0)", "A$(1)", "A$", "B1$"]

test "a CUT may be a variable's first mention, and needs no spaces" {
  program = parse(numbered("DIM A$(9);CUTT$,0;CUT A$ ( 9 ) , 065535;CU$=T$"))
  expect program.lines[0].statement == :cut(Variable { slot: 10 }, 0)
  expect program.lines[1].statement == :cut(Variable { slot: 9 }, 65_535)
  expect program.lines[2].statement == :let(Variable { slot: 11 }, [variable(10)])
}

// The tests below draw whole files, a line at a time.

table Counter | letter: Str {
  first       | "I"
  second      | "J"
  third       | "K"
}

// Each of these is wrong wherever it stands. Most look as if they might open or close a loop.
table Fault      | statement: Str {
  long_name      | "FORTUNE$ = \"X\""
  name_like_next | "NEXTONE$ = \"X\""
  whole_loop     | "FOR L=1 TO 9: NEXT"
  backward_loop  | "FOR L=2 TO 1"
  tab            | "\tNEXT"
  after_colon    | "PRINT \"X\": NEXT I"
  two_letters    | "NEXT J,I"
  open_quote     | "PRINT \"X"
}

type Draft = blank | remark | print | open(Counter) | close(Counter?) | faulty(Fault)

fn Draft.text(self, number: Int) -> Text {
  match self {
    :blank => ""
    :remark => "{number} REM NEXT"
    :print => "{number} PRINT \"X\""
    :open(counter) => "{number} FOR {counter.letter}=1 TO 2"
    :close(counter) => "{number} NEXT {counter?.letter else ""}"
    :faulty(fault) => "{number} {fault.statement}"
  }
}

fn source_of(drafts: [Draft]) -> Text {
  var source = ""
  for at, draft in drafts { source.add("{draft.text(at)}\n") }
  source
}

type Verdict = accepted | bad_line(place: Int) | unclosed(place: Int)

fn verdict_on(source: [u8]) -> Verdict {
  (place, problem) = mistake_in(source) else return :accepted
  if problem is :unclosed_loop { :unclosed(place) } else { :bad_line(place) }
}

fn right_verdict(drafts: [Draft]) -> Verdict {
  var open = List<(Counter, Int)>()
  for at, draft in drafts {
    place = at + 1
    match draft {
      :blank | :remark | :print => {}
      :open(counter) => {
        if open.any(entry => entry.0 == counter) { return :bad_line(place) }
        open.push((counter, place))
      }
      :close(named) => {
        (innermost, _) = open.pop() else return :bad_line(place)
        if named is some(counter) and counter != innermost { return :bad_line(place) }
      }
      :faulty(_) => return :bad_line(place)
    }
  }

  :unclosed((open.first() else return :accepted).1)
}

test "the first line that's wrong is named, or else the first FOR that's left open" (
  drafts: List<Draft>,
) {
  expect verdict_on(source_of(drafts)) == right_verdict(drafts)
}

// Drawn files seldom get far without a mistake.
test "the right line is named in every file of four loop lines" {
  lines: List<Draft> = [
    :open(:first),
    :open(:second),
    :close(none),
    :close(:first),
    :close(:second),
    :faulty(:long_name),
  ]

  drafts = [each(lines), each(lines), each(lines), each(lines)]
  expect verdict_on(source_of(drafts)) == right_verdict(drafts)
}

table LineEnd | text: Str {
  lf          | "\n"
  cr_lf       | "\r\n"
  cr          | "\r"
}

const mark = "\u{feff}"

test "a file means the same with any mix of line ends, and with or without a byte-order mark" (
  lines: List<(Draft, LineEnd)>,
  has_mark: Bool,
) {
  var saved: Text = if has_mark { mark } else { "" }
  for at, (draft, end) in lines {
    saved.add(draft.text(at))

    // An LF straight after a CR would be the rest of that line end, and not another.
    saved.add(if saved.ends_with("\r") and end is :lf { "\r\n" } else { end.text })
  }

  plain = source_of(lines.map(line => line.0))
  expect mistake_in(saved) == mistake_in(plain)
  if mistake_in(plain) is none { expect parse(saved).lines == parse(plain).lines }
}

test "only one whole mark is skipped, and only at the very start" {
  expect mistake_in("{mark}{mark}1 REM") == (1, :no_number)
  expect mistake_in(" {mark}1 REM") == (1, :no_number)
  expect mistake_in(concat([mark.bytes[..each(1, 2)], "1 REM"])) == (1, :no_number)

  start = each("", mark)
  expect mistake_in("{start}\n{mark}1 REM") == (2, :no_number)
  expect mistake_in("{start}1 PRINT \"{mark}\"") == (1, :unprintable)
  expect mistake_in("{start}1 REM {mark}") is none
}

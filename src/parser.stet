// Reads a program's text, which may be any bytes at all, and refuses it at its first bad line.
part of basic

import ./layout { max_string_bytes }
import ./source_file { Lines }

pub table Problem  | message: Str {
  no_number        | "expected a number from 0 to 65535"
  out_of_order     | "a line's number has to be higher than the last"
  no_statement     | "expected a statement"
  no_part          | "expected a variable, or text in quotes"
  no_variable      | "expected a variable, such as A$"
  no_equals        | "expected ="
  no_comma         | "expected a comma"
  no_closing_quote | "this text has no closing quote"
  unprintable      | "text in quotes has to be printable ASCII"
  long_literal     | "text in quotes can't have more than 255 characters"
  no_letter        | "expected a loop's letter"
  no_to            | "expected TO"
  backward_loop    | "a loop's first number can't exceed its second"
  letter_in_use    | "an enclosing loop already has this letter"
  unclosed_loop    | "this FOR has no NEXT"
  stray_next       | "this NEXT has no FOR"
  wrong_next       | "this NEXT doesn't name the innermost loop"
  no_array         | "expected an array, such as A$(9)"
  no_parenthesis   | "expected )"
  declared_twice   | "this array already has a DIM"
  undeclared       | "this array has no DIM above it"
  no_such_loop     | "no enclosing loop has this subscript's letter"
  out_of_range     | "this subscript goes past the end of its array"
  trailing_text    | "expected the end of the line"
}

// `place` counts the file's lines from 1, blank or not.
pub data Mistake { place: Size, problem: Problem }

pub fn parse(source: [u8]) -> Program {
  // Only the count of variables could overflow, and there are too few names for that.
  claim never panics except [Program.add_variables]
  claim terminates

  // A FOR is only said to have no NEXT once the whole file has been read, with no other mistake.
  claim if fails Mistake { problem: :unclosed_loop, .. } {
    last Lines.next returned none and Parser.add_line never failed
  }

  var parser = Parser {}, lines = Lines(source)
  while lines.next() is some(text) {
    decreases lines.rest.size

    parser.add_line(text, lines.place) catch problem {
      fail Mistake { place: lines.place, problem }
    }
  }

  if parser.open_loops.first() is some(open) {
    fail Mistake { place: open.place, problem: :unclosed_loop }
  }

  take parser.program
}

// The program's lines are those of the innermost open loop, if there is one.
type Parser {
  program: Program = Program {},
  last_number: Number? = none,
  open_loops: List<OpenLoop> = [],
}

data OpenLoop { place: Size, number: Number, header: Loop, lines_above: List<Line> }

fn Parser.add_line(edit self, text: [u8], place: Size) {
  from text
  claim never fails :unclosed_loop

  var tokens = Tokens { rest: text }
  number = tokens.number()
  if @last_number is some(last) and number <= last { fail Problem.out_of_order }
  @last_number = number
  if tokens.eat("REM") { return }

  // A name has a $ among its first three characters, so none can be mistaken for a keyword.
  if tokens.eat("FOR") {
    @open_loop(place, number, tokens.loop_header())
  } else if tokens.eat("NEXT") {
    @close_loop(tokens.letter())
  } else if tokens.eat("DIM") {
    @declare_array(edit tokens)
  } else {
    statement = @statement(edit tokens)
    @program.lines.push(Line { number, statement })
  }

  if not tokens.is_at_end() { fail Problem.trailing_text }
}

fn Parser.enclosing_loop(self, letter: Letter) -> Loop? {
  (try @open_loops.first_where(open => open.header.letter == letter)).header
}

fn Parser.open_loop(edit self, place: Size, number: Number, header: Loop) {
  if header.first > header.last { fail Problem.backward_loop }
  if @enclosing_loop(header.letter) is not none { fail Problem.letter_in_use }
  lines_above = replace(edit @program.lines, [])
  @open_loops.push(OpenLoop { place, number, header, lines_above })
}

fn Parser.close_loop(edit self, letter: Letter?) {
  OpenLoop { number, header, lines_above, .. } = @open_loops.pop() else fail Problem.stray_next
  if letter is some(named) and named != header.letter { fail Problem.wrong_next }
  body = replace(edit @program.lines, lines_above)
  @program.lines.push(Line { number, statement: :repeat(header, body) })
}

fn Parser.declare_array(edit self, edit tokens: Tokens) {
  name = tokens.name() else fail Problem.no_array
  if not tokens.eat("(") { fail Problem.no_array }
  last_subscript = tokens.number()
  if not tokens.eat(")") { fail Problem.no_parenthesis }
  if @program.arrays.has(name) { fail Problem.declared_twice }

  first_slot = @program.add_variables(last_subscript + 1)
  @program.arrays[name] = Array { first_slot, last_subscript }
}

fn Parser.statement(edit self, edit tokens: Tokens) -> Statement {
  if tokens.eat("FRE") { return :collect }
  if tokens.eat("DUMP") { return :dump }
  if tokens.eat("PRINT") { return :print(@operand(edit tokens)) }
  if tokens.eat("CUT") {
    target = @variable(edit tokens) else fail Problem.no_variable
    if not tokens.eat(",") { fail Problem.no_comma }
    return :cut(target, tokens.number())
  }

  missing: Problem = if tokens.eat("LET") { :no_variable } else { :no_statement }
  target = @variable(edit tokens) else fail missing
  if not tokens.eat("=") { fail Problem.no_equals }
  var operands: List<Operand> = [@operand(edit tokens)]
  while tokens.eat("+") {
    decreases tokens.rest.size

    operands.push(@operand(edit tokens))
  }

  :let(target, operands)
}

fn Parser.operand(edit self, edit tokens: Tokens) -> Operand {
  claim tokens.rest.size <= old tokens.rest.size

  if tokens.literal() is some(text) { return :literal(text) }
  :variable(@variable(edit tokens) else fail Problem.no_part)
}

// A variable gets the next descriptor when it's first mentioned.
fn Parser.variable(edit self, edit tokens: Tokens) -> Variable? {
  name = try tokens.name()
  if tokens.eat("(") {
    element = @element(@program.arrays.get(name) else fail Problem.undeclared, edit tokens)
    if not tokens.eat(")") { fail Problem.no_parenthesis }
    return element
  }

  if @program.scalars.get(name) is some(slot) { return Variable { slot } }
  slot = @program.add_variables(1)
  @program.scalars[name] = slot
  Variable { slot }
}

// Nothing in a program skips a line, so a loop's last number is bound to be used as a subscript.
fn Parser.element(self, array: Array, edit tokens: Tokens) -> Variable {
  if tokens.letter() is some(letter) {
    header = @enclosing_loop(letter) else fail Problem.no_such_loop
    if header.last > array.last_subscript { fail Problem.out_of_range }
    return Variable { slot: array.first_slot, subscript: letter }
  }

  subscript = tokens.number()
  if subscript > array.last_subscript { fail Problem.out_of_range }
  Variable { slot: array.first_slot + subscript }
}

// What's left of a line. Each method skips any spaces before what it reads.
type Tokens { rest: [u8] }

const digit_set = ascii_set("0123456789")

fn Tokens.skip_spaces(edit self) { @rest = @rest[@rest.skip(0, " ")..] }

fn Tokens.is_at_end(self) -> Bool { @rest.skip(0, " ") == @rest.size }

fn Tokens.eat(edit self, word: Str) -> Bool {
  claim @rest.size <= old @rest.size - if result { word.size } else { 0 }

  @skip_spaces()
  @rest = @rest.strip_prefix(word) else return false
  true
}

// Returns their value, or none if there are no digits or too many.
fn Tokens.digits(edit self) -> Int? {
  @skip_spaces()
  end = @rest.skip(0, digit_set)
  value = @rest[..end].parse_digits(10)
  @rest = @rest[end..]
  value
}

fn Tokens.number(edit self) -> Number {
  value = @digits() else fail Problem.no_number
  Number.of(value) else fail Problem.no_number
}

fn Tokens.letter(edit self) -> Letter? {
  @skip_spaces()
  letter = try Letter.of(Int(try @rest.first()) - 'A')
  @rest = @rest[1..]
  letter
}

fn Tokens.loop_header(edit self) -> Loop {
  letter = @letter() else fail Problem.no_letter
  if not @eat("=") { fail Problem.no_equals }
  first = @number()
  if not @eat("TO") { fail Problem.no_to }
  Loop { letter, first, last: @number() }
}

fn Tokens.name(edit self) -> Text? {
  @skip_spaces()
  size = match @rest {
    ['A'..='Z', '$', ..] => 2
    ['A'..='Z', 'A'..='Z' | '0'..='9', '$', ..] => 3
    else => return none
  }

  name = @rest[..size].utf8_lossy()
  @rest = @rest[size..]
  name
}

fn Tokens.literal(edit self) -> [u8]? {
  if not @eat("\"") { return none }
  (text, some(after)) = @rest.cut('"') else fail Problem.no_closing_quote
  if not text.all(byte => byte is ' '..='~') { fail Problem.unprintable }
  if text.size > max_string_bytes { fail Problem.long_literal }
  @rest = after
  text
}

// Reads a program's text, which may be any bytes at all, and refuses it at its first bad line.
part of basic

import ./layout { max_string_bytes }

pub table Problem  | message: Str {
  no_number        | "expected a number from 0 to 65535"
  out_of_order     | "a line's number has to be higher than the last"
  no_statement     | "expected a statement"
  no_part          | "expected a variable, or text in quotes"
  no_variable      | "expected a variable, such as A$"
  no_equals        | "expected ="
  no_closing_quote | "this text has no closing quote"
  unprintable      | "text in quotes has to be printable ASCII"
  long_literal     | "text in quotes can't have more than 255 characters"
  trailing_text    | "expected the end of the line"
}

// `place` counts the file's lines from 1, blank or not.
pub data Mistake { place: Size, problem: Problem }

pub fn parse(source: [u8]) -> Program {
  var parser = Parser {}, lines = Lines { rest: source }
  while lines.next() is some(text) {
    parser.add_line(text) catch problem { fail Mistake { place: lines.place, problem } }
  }

  take parser.program
}

// The lines of a file that aren't blank. `place` is that of the latest.
type Lines { rest: [u8], place: Size = 0 }

const blanks = ascii_set(" \t")

fn Lines.next(edit self) -> [u8]? {
  while not @rest.is_empty() {
    (line, after) = @rest.cut('\n')
    @rest = after else []
    @place += 1
    text = if after is none { line } else { line.strip_suffix("\r") else line }
    if text.skip(0, blanks) < text.size { return text }
  }

  none
}

type Parser { program: Program = Program {}, last_number: Number? = none }

fn Parser.add_line(edit self, text: [u8]) {
  from text

  var tokens = Tokens { rest: text }
  number = tokens.number()
  if @last_number is some(last) and number <= last { fail Problem.out_of_order }
  @last_number = number
  if tokens.eat("REM") { return }

  statement = @statement(edit tokens)
  if not tokens.is_at_end() { fail Problem.trailing_text }
  @program.lines.push(Line { number, statement })
}

// A name has a $ among its first three characters, so none can be mistaken for a keyword.
fn Parser.statement(edit self, edit tokens: Tokens) -> Statement {
  if tokens.eat("PRINT") { return :print(@operand(edit tokens)) }

  missing: Problem = if tokens.eat("LET") { :no_variable } else { :no_statement }
  target = @variable(edit tokens) else fail missing
  if not tokens.eat("=") { fail Problem.no_equals }
  var operands: List<Operand> = [@operand(edit tokens)]
  while tokens.eat("+") { operands.push(@operand(edit tokens)) }
  :let(target, operands)
}

fn Parser.operand(edit self, edit tokens: Tokens) -> Operand {
  if tokens.literal() is some(text) { return :literal(text) }
  :variable(@variable(edit tokens) else fail Problem.no_part)
}

// A variable gets the next descriptor when it's first mentioned.
fn Parser.variable(edit self, edit tokens: Tokens) -> Variable? {
  name = try tokens.name()
  if @program.slots.get(name) is some(slot) { return Variable { slot } }

  slot = @program.variables
  @program.slots[name] = slot
  @program.variables += 1
  Variable { slot }
}

// What's left of a line. Each method skips any spaces before what it reads.
type Tokens { rest: [u8] }

const digits = ascii_set("0123456789")

fn Tokens.skip_spaces(edit self) { @rest = @rest[@rest.skip(0, " ")..] }

fn Tokens.is_at_end(self) -> Bool { @rest.skip(0, " ") == @rest.size }

fn Tokens.eat(edit self, word: Str) -> Bool {
  @skip_spaces()
  @rest = @rest.strip_prefix(word) else return false
  true
}

fn Tokens.number(edit self) -> Number {
  @skip_spaces()
  end = @rest.skip(0, digits)
  value = @rest[..end].parse_digits(10) else fail Problem.no_number
  @rest = @rest[end..]
  Number.of(value) else fail Problem.no_number
}

fn Tokens.name(edit self) -> Text? {
  @skip_spaces()
  size = match @rest {
    ['A'..='Z', '$', ..] => 2
    ['A'..='Z', 'A'..='Z' | '0'..='9', '$', ..] => 3
    else => return none
  }

  name = @rest[..size].utf8_lossy()
  @rest = @rest[size..]
  name
}

fn Tokens.literal(edit self) -> [u8]? {
  if not @eat("\"") { return none }
  (text, some(after)) = @rest.cut('"') else fail Problem.no_closing_quote
  if not text.all(byte => byte is ' '..='~') { fail Problem.unprintable }
  if text.size > max_string_bytes { fail Problem.long_literal }
  @rest = after
  text
}

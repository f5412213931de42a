import ./words

// The teller's program written plainly, with its statements in lists.
type PlainPart = literal(List<u8>) | string(Slot)
type PlainStatement = let(variable: Slot, parts: List<PlainPart>) | print(variable: Slot)
type PlainTeller { cards: Cards, rng: random.Rng }

fn PlainTeller.new(cards: Cards, seed: Int) -> PlainTeller {
  PlainTeller { cards, rng: random.new(seed) }
}

fn PlainTeller.deal(edit self) -> List<PlainStatement> {
  var statements = List.filled_by(@cards, card => @rename(2 + card))
  statements.push(:let(1, [plain_literal(words.opening)]))
  statements.push(:print(1))
  statements
}

fn PlainTeller.reading(edit self) -> List<PlainStatement> {
  var statements: List<PlainStatement> = [:let(0, [plain_literal(@pick(words.names))])]
  for phrases in words.verses {
    parts = @fill_in(@pick(phrases))
    statements.push(:let(1, parts))
    for part in parts {
      if part is :string(slot) and slot >= 2 { statements.push(@rename(slot)) }
    }

    statements.push(:print(1))
  }

  statements
}

fn PlainTeller.rename(edit self, card: Slot) -> PlainStatement {
  quality = plain_literal("{@pick(words.qualities)} ")
  :let(card, [quality, plain_literal(@pick(words.things))])
}

fn PlainTeller.fill_in(edit self, phrase: Str) -> List<PlainPart> {
  var parts = List<PlainPart>(), rest = phrase
  while rest.find_in(ascii_set("@#")) is some(at) {
    if at > 0 { parts.push(plain_literal(rest[..at])) }
    parts.push(:string(if rest[at] == '@' { 0 } else { 2 + @rng.below(@cards) }))
    rest = rest[at + 1..]
  }

  if not rest.is_empty() { parts.push(plain_literal(rest)) }
  parts
}

fn PlainTeller.pick(edit self, choices: [Text]) -> Text { choices[@rng.below(choices.size)] }

fn plain_literal(text: Str) -> PlainPart { :literal(copy text.bytes) }

fn plain(statement: Statement) -> PlainStatement {
  :let(variable, parts) = statement else return :print(line_variable)
  :let(variable, parts.map(part => match part {
    :literal(text, length) => PlainPart.literal(copy text.last_items(length))
    :string(slot) => PlainPart.string(slot)
  }))
}

fn Teller.plain_deal(edit self) -> List<PlainStatement> {
  var statements = List<PlainStatement>()
  @deal((statement, _) => statements.push(plain(statement)))
  statements
}

fn Teller.plain_reading(edit self) -> List<PlainStatement> {
  var statements = List<PlainStatement>()
  @reading((statement, _) => statements.push(plain(statement)))
  statements
}

fn check_against_plain(cards: Cards, visitors: Size, seed: Int) {
  var teller = Teller(cards, seed), model = PlainTeller(cards, seed)
  expect teller.plain_deal() == model.deal()
  for _ in 0..visitors { expect teller.plain_reading() == model.reading() }
}

type FewCards = Int where 1 <= it <= 12

test "the teller runs the same statements as the plain one" (cards: FewCards, seed: Int) {
  check_against_plain(cards, 3, seed)
}

test "the teller agrees with the plain one on the largest deck, over a long session" {
  check_against_plain(max_cards, 500, 1979)
}

// Checks what she expects before a statement, and then runs it on plain lists.
fn run_on_lists(edit values: List<List<u8>>, statement: Statement, expected: Expected) {
  for variable, value in values {
    expect expected.holds(variable, value)
    expect not expected.holds(variable, concat([value, "S"]))
    if value.size > 0 {
      expect not expected.holds(variable, concat(["?", value[1..]]))
    }
  }

  :let(variable, parts) = plain(statement) else return
  values[variable] = parts.flat_map(part => match part {
    :literal(bytes) => bytes
    :string(slot) => values[slot]
  })
}

test "the teller expects just what her statements leave in plain lists" (
  cards: FewCards,
  seed: Int,
) {
  var teller = Teller(cards, seed), values = List.filled(variables_for(cards), List<u8>())
  teller.deal((statement, expected) => run_on_lists(edit values, statement, expected))
  for _ in 0..3 {
    teller.reading((statement, expected) => run_on_lists(edit values, statement, expected))
  }
}

test "dealing names each card once" (seed: Int) {
  var teller = Teller(5, seed)
  targets = teller.plain_deal().filter_map(statement => match statement {
    :let(variable, _) => some(variable)
    :print(_) => none
  })

  expect targets == [2, 3, 4, 5, 6, line_variable]
}

test "a reading prints six lines, ends with one, and depends only on the seed" (
  cards: Cards,
  seed: Int,
) {
  var teller = Teller(cards, seed), twin = Teller(cards, seed)
  reading = teller.plain_reading()
  expect reading == twin.plain_reading()
  expect reading.count(statement => statement is :print(_)) == 6
  expect reading.last() is some(:print(_))
}

fn longest(choices: [Text]) -> Text { choices.max_by(choice => choice.size) else panic("no words") }

test "the longest line is far inside BASIC's limit, and fits a terminal" {
  card = "{longest(words.qualities)} {longest(words.things)}"
  for phrase in words.verses.flat_map(phrases => phrases) {
    expect phrase.replace("@", longest(words.names)).replace("#", card).size <= 52
  }
}

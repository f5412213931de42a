// The fortune teller's program, as the BASIC statements that it runs. They depend on the seed
// alone, so every machine gets the same ones. The cards that she reads out come from the machine's
// own string space, where a bad collection would spoil them.
import random
import ./layout { Slot }
import ./listing { Literal, Piece }
import ./pair { Record }
import ./space { Part }

pub type Statement = let(variable: Slot, parts: [Part]) | print_line

const name_variable = 0
pub const line_variable = 1
const first_card_variable = 2

// A larger deck's descriptors wouldn't fit in RAM, beside the other variables' and LET's own.
const max_cards = layout.max_descriptors - first_card_variable - 1

pub type Cards = Int where 1 <= it <= max_cards

pub fn variables_for(cards: Cards) -> Size { first_card_variable + cards }

// What each of her variables should hold.
pub type Expected {
  name: Literal = Literal { start: 0, length: 0 },
  line_buffer: [u8; 2 * listing.margin_bytes] = [0; 2 * listing.margin_bytes],
  line_length: Size = 0,
  deck: List<Card?>,  // A card is none until it has been named.
}

// Positions in the lists of words.
data Card { quality: u8, thing: u8 }

fn Card.literals(self) -> [Literal; 2] { [listing.qualities[@quality], listing.things[@thing]] }

pub fn Expected.line(self) -> [u8] { @line_buffer[..@line_length] }

pub Expected is Record {
  fn holds(self, variable: Slot, text: [u8]) -> Bool {
    if variable == name_variable { return text == @name.bytes() }
    if variable == line_variable { return text == @line() }
    card = @deck[variable - first_card_variable] else return text.is_empty()
    [quality, thing] = card.literals()
    text.strip_prefix(quality.bytes()) is some(rest) and rest == thing.bytes()
  }
}

// A copy of a fixed size needs no branch on the length. The excess lands past the end of the line.
inline fn Expected.add_to_line(edit self, literal: Literal) {
  require literal.length <= listing.margin_bytes

  @line_buffer[@line_length..][..listing.margin_bytes].copy_from(
    listing.text[literal.start..][..listing.margin_bytes]
  )
  @line_length += literal.length
}

pub type Teller { cards: Cards, rng: random.Rng, pub readonly expected: Expected }

pub fn Teller.new(cards: Cards, seed: Int) -> Teller {
  deck = List<Card?>.filled(cards, none)
  Teller { cards, rng: random.new(seed), expected: Expected { deck } }
}

// Names every card in the deck, and opens for business. The cards are most of the live strings.
// Each statement is passed to `run`, with what the variables should hold before it.
pub fn Teller.deal(edit self, run: fn(Statement, Expected)) {
  for card in 0..@cards { @name_card(card, run) }
  @say(listing.opening, run)
}

// Tells one visitor's fortune, a line at a time.
pub fn Teller.reading(edit self, run: fn(Statement, Expected)) {
  name = listing.names[@rng.below(listing.names.size)]
  run(:let(name_variable, [part_for(name)]), @expected)
  @expected.name = name
  for phrases in listing.verses { @say(phrases[@rng.below(phrases.size)], run) }
}

const most_pieces = 5

expect listing.verses.flatten().all(phrase => phrase.size <= most_pieces)

// Each card that she draws is renamed once its line is made, which leaves holes all through the
// string space.
fn Teller.say(edit self, phrase: [Piece], run: fn(Statement, Expected)) {
  var parts = [Part.string(name_variable); most_pieces]
  var drawn = [0; most_pieces], draws: Size = 0
  for at, piece in phrase {
    match piece {
      :literal(literal) => parts[at] = part_for(literal)
      :name => {}
      :card => {
        drawn[draws] = @rng.below(@cards)
        parts[at] = :string(first_card_variable + drawn[draws])
        draws += 1
      }
    }
  }

  run(:let(line_variable, parts[..phrase.size]), @expected)
  @expected.set_line(phrase, drawn)
  for card in drawn[..draws] { @name_card(card, run) }
  run(:print_line, @expected)
}

fn Expected.set_line(edit self, phrase: [Piece], drawn: [Int]) {
  var draws: Size = 0
  @line_length = 0
  for piece in phrase {
    match piece {
      :literal(literal) => @add_to_line(literal)
      :name => @add_to_line(@name)
      :card => {
        if @deck[drawn[draws]] is some(card) {
          for literal in card.literals() { @add_to_line(literal) }
        }

        draws += 1
      }
    }
  }
}

fn Teller.name_card(edit self, position: Size, run: fn(Statement, Expected)) {
  quality = u8(@rng.below(listing.qualities.size))
  card = Card { quality, thing: u8(@rng.below(listing.things.size)) }
  [first, second] = card.literals()
  run(:let(first_card_variable + position, [part_for(first), part_for(second)]), @expected)
  @expected.deck[position] = card
}

fn part_for(literal: Literal) -> Part { :literal(listing.text[..literal.end()], literal.length) }

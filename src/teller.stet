// The fortune teller's program, as the BASIC statements that it runs. They depend on the seed
// alone, so every machine gets the same ones. The cards that she reads out come from the machine's
// own string space, where a bad collection would spoil them.
import random
import ./layout { Slot }
import ./space { Part }
import ./words

pub type Statement = let(variable: Slot, parts: List<Part>) | print(variable: Slot)

const name_variable = 0
const line_variable = 1
const first_card_variable = 2

// A larger deck's descriptors wouldn't fit in RAM, beside the other variables' and LET's own.
const max_cards = layout.max_descriptors - first_card_variable - 1

pub type Cards = Int where 1 <= it <= max_cards

pub fn variables_for(cards: Cards) -> Size { first_card_variable + cards }

pub type Teller { cards: Cards, rng: random.Rng }

pub fn Teller.new(cards: Cards, seed: Int) -> Teller { Teller { cards, rng: random.new(seed) } }

// Names every card in the deck, and opens for business. The cards are most of the live strings.
pub fn Teller.deal(edit self) -> List<Statement> {
  var statements = List.filled_by(@cards, card => @rename(first_card_variable + card))
  statements.push(:let(line_variable, [literal(words.opening)]))
  statements.push(:print(line_variable))
  statements
}

// Tells one visitor's fortune, a line at a time. Each card that she draws is renamed once its line
// is made, which leaves holes all through the string space.
pub fn Teller.reading(edit self) -> List<Statement> {
  var statements: List<Statement> = [:let(name_variable, [literal(@pick(words.names))])]
  for phrases in words.verses {
    parts = @fill_in(@pick(phrases))
    statements.push(:let(line_variable, parts))
    for part in parts {
      if part is :string(slot) and slot >= first_card_variable { statements.push(@rename(slot)) }
    }

    statements.push(:print(line_variable))
  }

  statements
}

fn Teller.rename(edit self, card: Slot) -> Statement {
  quality = literal("{@pick(words.qualities)} ")
  :let(card, [quality, literal(@pick(words.things))])
}

const placeholders = ascii_set("@#")

fn Teller.fill_in(edit self, phrase: Str) -> List<Part> {
  var parts = List<Part>(), rest = phrase
  while rest.find_in(placeholders) is some(at) {
    if at > 0 { parts.push(literal(rest[..at])) }
    slot = if rest[at] == '@' { name_variable } else { first_card_variable + @rng.below(@cards) }
    parts.push(:string(slot))
    rest = rest[at + 1..]
  }

  if not rest.is_empty() { parts.push(literal(rest)) }
  parts
}

fn Teller.pick(edit self, choices: [Text]) -> Text { choices[@rng.below(choices.size)] }

fn literal(text: Str) -> Part { :literal(copy text.bytes) }

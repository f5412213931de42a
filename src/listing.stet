// The teller's words as they lie in her program. They're cut up when this is built, so that a
// session doesn't have to parse or allocate anything.
import ./words

// A run of this many bytes can be read forward or backward from any literal.
pub const margin_bytes = 64

const margin = " ".repeat(margin_bytes)
const vocabulary = words.qualities + words.things + words.names + words.verses.flatten()

pub const text: [u8] = concat([margin, words.opening, vocabulary.join(" "), margin])

// Where a literal is in the text.
pub data Literal { start: u16, length: u8 }

// A piece of a phrase.
pub type Piece = literal(Literal) | name | card

pub const opening: List<Piece> = split(words.opening)
pub const qualities: List<Literal> = words.qualities.map(quality => find("{quality} "))
pub const things: List<Literal> = words.things.map(thing => find(thing))
pub const names: List<Literal> = words.names.map(name => find(name))

pub const verses: List<List<List<Piece>>> =
  words.verses.map(phrases => phrases.map(phrase => split(phrase)))

pub fn Literal.end(self) -> Size { Int(@start) + @length }

pub fn Literal.bytes(self) -> [u8] { text[@start..@end()] }

fn find(literal: Str) -> Literal {
  start = text.find_bytes(literal) else panic("every word is in the listing")
  Literal { start: u16(start), length: u8(literal.size) }
}

const placeholders = ascii_set("@#")

fn split(phrase: Str) -> List<Piece> {
  var pieces = List<Piece>(), rest = phrase
  while rest.find_in(placeholders) is some(at) {
    if at > 0 { pieces.push(:literal(find(rest[..at]))) }
    pieces.push(if rest[at] == '@' { :name } else { :card })
    rest = rest[at + 1..]
  }

  if not rest.is_empty() { pieces.push(:literal(find(rest))) }
  pieces
}

test "a phrase is split at its placeholders" {
  expect split("@! I DREAMED") == [:name, :literal(find("! I DREAMED"))]
  expect split("THE # ENVIES YOUR #.")
    == [:literal(find("THE ")), :card, :literal(find(" ENVIES YOUR ")), :card, :literal(find("."))]
  expect split("NO REFUNDS.") == [:literal(find("NO REFUNDS."))]
  expect find("NO REFUNDS.").bytes() == "NO REFUNDS."
}

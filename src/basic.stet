// A program of the user's own, once parser.stet has read it and found no mistake.
part parser

pub type Number = Int where 0 <= it <= 65_535

// A variable, by the position of its descriptor.
pub data Variable { slot: Size }

pub type Operand = literal([u8]) | variable(Variable)

pub const letters = 26

// A loop's letter, from 0 for A.
pub type Letter = Int where 0 <= it < letters

pub data Loop { letter: Letter, first: Number, last: Number }

pub type Statement = let(Variable, List<Operand>) | print(Operand) | repeat(Loop, body: List<Line>)

pub data Line { number: Number, statement: Statement }

// The lines are only those that do something when they're run.
pub type Program {
  pub readonly lines: List<Line> = [],
  pub readonly variables: Size = 0,
  slots: Map<Text, Size> = Map(),  // By name.
}

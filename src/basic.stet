// A program of the user's own, once parser.stet has read it and found no mistake.
part parser

pub type Number = Int where 0 <= it <= 65_535

pub const letters = 26

// A loop's letter, from 0 for A.
pub type Letter = Int where 0 <= it < letters

pub data Loop { letter: Letter, first: Number, last: Number }

// A variable, by the position of its descriptor. If its subscript is a loop's letter, that loop's
// number has to be added.
pub data Variable { slot: Int, subscript: Letter? = none }

pub type Operand = literal([u8]) | variable(Variable)

pub type Statement =
  | let(Variable, List<Operand>)
  | cut(Variable, keep: Number)
  | print(Operand)
  | repeat(Loop, body: List<Line>)
  | collect
  | dump

pub data Line { number: Number, statement: Statement }

// The lines are only those that do something when they're run.
pub type Program {
  pub readonly lines: List<Line> = [],
  pub readonly variables: Size = 0,
  scalars: Map<Text, Size> = Map(),  // The slot of each variable that isn't in an array.
  arrays: Map<Text, Array> = Map(),
}

data Array { first_slot: Size, last_subscript: Number }

// Each variable's name, by its slot.
pub fn Program.names(self) -> List<Text> {
  var names = List<Text>.filled(@variables, "")
  for name, slot in @scalars { names[slot] = name }
  for name, array in @arrays {
    for subscript in 0..=array.last_subscript {
      names[array.first_slot + subscript] = "{name}({subscript})"
    }
  }

  names
}

// Takes the next descriptors, and returns the slot of the first.
fn Program.add_variables(edit self, count: Size) -> Size {
  @variables += count
  @variables - count
}

import random

fn literal(text: Str) -> Part { Part.of(text.bytes) }

// For the tests of a session's checks, which need a machine that has gone wrong.
pub fn misdirect_link(edit machine: Machine, variable: Slot) {
  space.misdirect_link(edit machine.space, variable)
}

// A machine of three variables whose second string sits below a dead one, so that it has to move.
fn with_garbage_on_top(design: Design, space_bytes: Size) -> Machine {
  var machine = Machine(design, 3, space_bytes)
  machine.let(0, [literal("GARBAGE GARBAGE ")])
  machine.let(1, [literal("HERON")])
  machine.let(0, [])
  machine
}

test "a collection in the middle of a join moves both halves, and changes neither" {
  design = each(Design.all)
  var machine = with_garbage_on_top(design, 30 + 3 * design.trailer_bytes)

  // There's room for SILVER, and then none for SILVER HERON.
  machine.let(2, [literal("SILVER "), :string(1)])
  expect machine.pauses.count == 1 and machine.pauses.longest.count(:move_string) == 2
  expect machine.space.text(2) == "SILVER HERON" and machine.space.text(1) == "HERON"
  expect machine.space.is_sound()
}

test "running out of space halfway through a join leaves the variables as they were" {
  var machine = with_garbage_on_top(each(Design.all), 25)
  expect machine.let(1, [:string(1), :string(1), :string(1)]) fails :out_of_space
  expect machine.space.text(1) == "HERON" and machine.space.is_sound()

  // Nothing of the failed statement is left behind.
  machine.let(2, [literal("OWL")])
  expect machine.space.text(2) == "OWL"
}

test "a string can have 255 bytes and no more" {
  var machine = Machine(each(Design.all), 2, 600)
  longest = List.filled(255, u8(0xff))
  for _ in 0..3 { machine.let(0, [Part.of(longest)]) }
  expect machine.pauses.count == 1
  expect machine.let(0, [:string(0), literal("!")]) fails :string_too_long
  expect machine.space.text(0) == longest and machine.space.is_sound()
}

test "FRE frees the garbage, and is a pause even when there's none" {
  design = each(Design.all)
  var machine = with_garbage_on_top(design, 100)
  machine.collect()
  expect machine.space.free_bytes() == 95 - design.trailer_bytes
  machine.collect()
  expect machine.pauses.count == 2 and machine.space.text(1) == "HERON"
  expect machine.pauses.latest
    == [120 + if design is :linked { 45 + 32 } else { 2 * (60 + 4 * 32) }]
}

// The cycles that it takes to collect this many live strings, when all of them have to move.
fn pause_for(design: Design, strings: Size) -> Int {
  var machine = Machine(design, strings, 1 + strings * 4 + (strings + 1) * design.trailer_bytes)
  machine.let(0, [literal("X")])
  machine.let(0, [])
  for variable in 0..strings { machine.let(variable, [literal("MOON")]) }
  machine.let(0, [literal("X")])
  expect machine.pauses.count == 1
  machine.pauses.total_cycles
}

test "the old pause is quadratic in the live strings, and the new one is linear" {
  n = each(1, 10, 100, 400)
  expect pause_for(:searched, n) == 120 + (n + 1) * (60 + (n + 1) * 32) + n * (70 + 4 * 16)
  expect pause_for(:linked, n) == 120 + (n + 1) * 45 + n * (32 + 70 + 6 * 16)
}

type Variable = Int where 0 <= it < 4
type Room = Int where 0 <= it <= 700
type Length = Int where 0 <= it <= 140
type Term = run(u8, Length) | word(List<u8>) | variable(Variable)
data Assignment { target: Variable, terms: List<Term> }

// What LET should make, worked out on plain lists that leave no garbage. A join needs room for its
// result, beside all the variables and the string so far.
fn model_value(values: [List<u8>], parts: [Part], link_bytes: Int, room: Int) -> List<u8> {
  var value = List<u8>()
  for part in parts {
    joined = value + match part {
      :literal(listing, length) => listing.last_items(length)
      :string(variable) => values[variable]
    }

    if joined == value { continue }
    if joined.size > 255 { fail Error.string_too_long }
    live = (values + [value, joined]).filter(text => text.size > 0)
    if live.sum(text => text.size + link_bytes) > room { fail Error.out_of_space }
    value = joined
  }

  value
}

test "LET agrees with a model, and only runs out when the live strings leave no room" (
  design: Design,
  room: Room,
  program: List<Assignment>,
) {
  var machine = Machine(design, 4, room), values = List.filled(4, List<u8>())
  for assignment in program {
    literals = assignment.terms.map(term => match term {
      :run(byte, length) => List.filled(length, byte)
      :word(bytes) => bytes
      :variable(_) => List<u8>()
    })

    var parts = List<Part>()
    for at, term in assignment.terms {
      parts.push(
        if term is :variable(variable) { :string(variable) } else { Part.of(literals[at]) }
      )
    }

    var expected: Error? = none, actual: Error? = none
    link_bytes = if design is :linked { 2 } else { 0 }
    {
      values[assignment.target] = model_value(values, parts, link_bytes, room)
    } catch e {
      expected = e
    }

    machine.let(assignment.target, parts) catch e { actual = e }
    expect actual == expected and machine.space.is_sound()
    for variable, value in values { expect machine.space.text(variable) == value }
  }
}

// Runs random statements whose strings are around the size that a short LET can take, on one
// machine as usual and on another a join at a time.
fn check_short_lets(design: Design, room: Size, statements: Size, seed: Int) {
  var machine = Machine(design, 4, room), plain = Machine(design, 4, room), rng = random.new(seed)
  listing = rng.bytes(200)
  for _ in 0..statements {
    var parts = List<Part>()
    for _ in 0..rng.below(4) {
      literal_part = Part.literal(
        listing[..rng.between(62, 200)],
        rng.below(if rng.chance(0.2) { 63 } else { 12 }),
      )
      parts.push(if rng.chance(0.3) { :string(rng.below(4)) } else { literal_part })
    }

    target = rng.below(4)
    var expected: Error? = none, actual: Error? = none
    plain.pauses.latest.clear()
    plain.let_join_by_join(target, parts) catch e { expected = e }
    machine.let(target, parts) catch e { actual = e }
    expect actual == expected and machine.space.is_sound()
    expect machine.other_work == plain.other_work and machine.pauses == plain.pauses
    expect machine.space.free_bytes() == plain.space.free_bytes()
    for slot in 0..=4 { expect machine.space.text(slot) == plain.space.text(slot) }
  }
}

test "a short LET does what its joins would, and costs the same" (
  design: Design,
  room: Room,
  seed: Int,
) {
  check_short_lets(design, room, 20, seed)
}

test "a short LET does what its joins would through many collections" {
  check_short_lets(each(Design.all), each(200, 600), 500, 1979)
}

test "a LET is short if its result has up to 64 bytes" {
  var machine = Machine(each(Design.all), 1, 1000), work = Work()
  listing = List.filled(100, u8('A'))
  expect machine.space.try_short_let(0, [:literal(listing, 60), :literal(listing, 4)], edit work)
  expect not machine.space.try_short_let(0, [:string(0), :literal(listing, 1)], edit work)
  expect machine.space.text(0) == listing[..64] and machine.space.is_sound()
}

test "a descriptor in the last page of RAM keeps its string through collections" {
  // These descriptors reach $FED5, so their back-links end in $FE, just short of the dead marker.
  variables = 21_745
  var machine = Machine(each(Design.all), variables, 42)
  machine.let(variables - 1, [literal("OWL")])
  for _ in 0..3 {
    machine.let(variables - 1, [literal("WET "), :string(variables - 1)])
  }

  expect machine.pauses.count > 0 and machine.space.is_sound()
  expect machine.space.text(variables - 1) == "WET WET WET OWL"
}

test "a string that fills the space can be cut a byte at a time, whatever its back-link is" {
  // With a filler, the second link spells the address of the third's descriptor, which is $FE01.
  variable = each(0, 0x0102, 0xfe01) / 3
  design = each(Design.all)
  var machine = Machine(design, 21_745, 9 + design.trailer_bytes)
  machine.let(variable, [literal("PAPER EEL")])
  for keep in reverse 1..9 {
    machine.cut(variable, keep)
    expect machine.space.text(variable) == "PAPER EEL"[..keep] and machine.space.is_sound()
  }

  expect machine.pauses.count == 0 and machine.space.free_bytes() == 0
  machine.collect()
  expect machine.space.text(variable) == "P" and machine.space.free_bytes() == 8
}

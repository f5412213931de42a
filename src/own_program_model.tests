// A plain model of --run, which has lists of strings in place of RAM. Generated programs have to
// show the same lines, pauses and dumps on it as they do through the parser, the interpreter and
// the report.
import ./basic
import ./interpreter
import ./layout { Design }
import ./report

// A string in the model's space. It's dead if it has no owner. A filler is a lone dead byte.
data Chunk { text: Text, owner: Text?, is_filler: Bool = false }

const joining = "joining"

type Model {
  design: Design,
  descriptors: List<Text>,  // Their names, in order.
  room: Size,
  chunks: List<Chunk> = [],  // From the top down.
  has_stopped: Bool = false,
}

fn Model.title(self) -> Str {
  if @design is :linked { "back-links" } else { "old search" }
}

fn Model.aside(self, what: Str) -> Text { "      . . . {@title()}: {what} . . ." }

fn hex(number: Int, digits: Size) -> Text { number.hex(digits).upper_ascii() }

fn Model.size_of(self, text: Str) -> Int {
  text.size + if @design is :linked { 2 } else { 0 }
}

fn Model.room_of(self, chunk: Chunk) -> Int {
  if chunk.is_filler { 1 } else { @size_of(chunk.text) }
}

fn Model.free(self) -> Int { @room - @chunks.sum(chunk => @room_of(chunk)) }

fn Model.value(self, name: Str) -> Text {
  (@chunks.first_where(chunk => chunk.owner == name) else return "").text
}

fn Model.rename(edit self, name: Str, owner: Text?) {
  for edit chunk in @chunks {
    if chunk.owner == name { chunk.owner = owner }
  }
}

fn Model.collect(edit self, line: Int) -> Text {
  live = @chunks.filter(chunk => chunk.owner is not none)
  moved = live[@chunks.find_where(chunk => chunk.owner is none) else live.size..]
  finding = match @design {
    :searched => (live.size + 1) * (60 + 32 * @descriptors.size)
    :linked => 45 * @chunks.size + 32 * live.size
  }

  cycle_count = 120 + finding + moved.sum(chunk => 70 + 16 * @size_of(chunk.text))
  @chunks = live
  time = if cycle_count < 1000 { "< 1" } else { "{cycle_count / 1000}" }  // None takes a second.
  @aside("frozen for {time} ms in line {line}")
}

fn Model.let(edit self, name: Str, parts: [Text], line: Int, edit shown: List<Text>) {
  for part in parts.filter(text => text != "") {
    text = @value(joining) + part
    if text.size <= 255 and @size_of(text) > @free() { shown.push(@collect(line)) }
    @rename(joining, none)
    if text.size > 255 or @size_of(text) > @free() {
      reason = if text.size > 255 { "string too long" } else { "out of string space" }
      shown.push(@aside("{reason} in line {line}"))
      @has_stopped = true
      return
    }

    @chunks.push(Chunk { text, owner: joining })
  }

  @rename(name, none)
  @rename(joining, name)
}

fn Model.cut(edit self, name: Str, keep: Size) {
  at = @chunks.find_where(chunk => chunk.owner == name and chunk.text.size > keep) else return
  if keep == 0 { return @rename(name, none) }

  // The new back-link takes the place of the first two characters that are lost.
  text = @value(name)
  kept_room = @size_of(text[..keep])
  @chunks[at].text = text[..keep]
  @chunks.insert(
    at,
    if kept_room > text.size {
      Chunk { text: "", owner: none, is_filler: true }
    } else {
      Chunk { text: text[kept_room..], owner: none }
    },
  )
}

fn Model.dump(self, line: Int, edit shown: List<Text>) {
  shown.push("String space at line {line} ({@title()}):")
  var address = 3 * @descriptors.size + @room, garbage = 0
  for chunk in @chunks {
    address -= @room_of(chunk)
    start = "  ${hex(address, 4)}  "
    if chunk.owner is some(name) {
      at = 3 * (@descriptors.find(name) else panic("it has a descriptor"))
      link = if @design is :linked { "  {hex(at % 256, 2)} {hex(at / 256, 2)}" } else { "" }
      shown.push("{start}\"{chunk.text}\"{link}  {name} at ${hex(at, 4)}")
      garbage = 0
    } else if chunk.is_filler {
      shown.push("{start}1 byte of garbage")
    } else if @design is :linked {
      shown.push("{start}\"{chunk.text}\"  {hex(chunk.text.size, 2)} FF  dead")
    } else {
      if garbage > 0 { _ = shown.pop() }
      garbage += chunk.text.size
      shown.push("{start}{garbage.with_noun("byte")} of garbage")
    }
  }

  shown.push("  ${hex(3 * @descriptors.size, 4)}  {@free().with_noun("byte")} free")
}

// A program that's generated is one loop over the last three elements of A$, with a DUMP after it.
table Place    | text: Str {
  first_scalar | "Z9$"
  same_name    | "A$"
  element      | "A$(98)"
  by_letter    | "A$(I)"
}

type Length = Int where 0 <= it <= 130
type Term = word(Length) | variable(Place)
type Action = let(Place, Term, List<Term>) | cut(Place, Length) | print(Term) | fre | dump

// Its bytes differ from their neighbors, so a copy that slips is noticed.
fn word(length: Length) -> Text {
  "ABCDEFGHIJKLMNOPQRSTUVWXYZ +$(abc)~".repeat(4).last_bytes(length)
}

fn Term.source(self) -> Text {
  match self {
    :word(length) => "\"{word(length)}\""
    :variable(place) => place.text
  }
}

fn Action.source(self) -> Text {
  match self {
    :let(place, first, rest) =>
      "{place.text} = {([first] + rest).map(term => term.source()).join(" + ")}"
    :cut(place, keep) => "CUT {place.text}, {keep}"
    :print(term) => "PRINT {term.source()}"
    :fre => "FRE"
    :dump => "DUMP"
  }
}

fn Place.name_at(self, counter: Int) -> Text { @text.replace("(I)", "({counter})") }

fn Model.text_of(self, term: Term, counter: Int) -> Text {
  match term {
    :word(length) => word(length)
    :variable(place) => @value(place.name_at(counter))
  }
}

fn act(edit models: [Model], action: Action, counter: Int, line: Int, edit shown: List<Text>) {
  running = copy models.first_where(model => not model.has_stopped) else return
  if action is :print(term) { shown.push("  {running.text_of(term, counter)}") }
  for edit model in models {
    match action {
      :let(place, first, rest) if not model.has_stopped => {
        parts = ([first] + rest).map(term => model.text_of(term, counter))
        model.let(place.name_at(counter), parts, line, edit shown)
      }
      :cut(place, keep) if not model.has_stopped => model.cut(place.name_at(counter), keep)
      :fre if not model.has_stopped => {
        shown.push(model.collect(line))
        shown.push(model.aside("{model.free().with_noun("byte")} free"))
      }
      :dump => model.dump(line, edit shown)
      else => {}
    }
  }
}

fn check_against_model(actions: [Action], room: Size) {
  var source = "1 Z9$=Z9$\n2 DIM A$(99)\n3 A$=A$\n4 FOR I=97 TO 99\n"
  for at, action in actions { source.add("{10 + at} {action.source()}\n") }
  source.add("60000 NEXT\n60001 DUMP\n")

  names = ["Z9$"] + List.filled_by(100, subscript => "A$({subscript})") + ["A$", joining]
  var models = Design.all.map(design => Model { design, descriptors: names, room })
  var expected = List<Text>()
  for counter in 97..=99 {
    for at, action in actions { act(edit models, action, counter, 10 + at, edit expected) }
  }

  act(edit models, :dump, 0, 60_001, edit expected)

  program = basic.parse(source)
  program_names = program.names()
  var shown = ""
  _ = interpreter.run(
    program,
    room,
    event => shown.add("{report.program_event(event, program_names)}\n"),
  )
  expect shown.lines().map(line => copy line) == expected
}

type Room = Int where 0 <= it <= 900

test "a program shows what the model does" (actions: List<Action>, room: Room) {
  check_against_model(actions, room)
}

// Generated programs seldom last through this many collections.
test "a program shows what the model does when short LETs leave the dead strings" {
  short_let = Action.let(:by_letter, :variable(:first_scalar), [
    :variable(:same_name),
    :variable(:first_scalar),
  ])

  actions: List<Action> = [
    :let(:first_scalar, :word(each(1, 20, 30)), []),
    :let(:same_name, :word(4), []),
  ]
  check_against_model(
    actions + [short_let, :dump, short_let, short_let, :dump],
    each(330, 500, 900),
  )
}

type ShortLength = Int where 0 <= it <= 5

// Generated programs seldom cut just a byte or two.
test "a program shows what the model does when short strings are cut twice, in a tight space" (
  steps: List<(Place, ShortLength, ShortLength)>,
  room: Length,
) {
  var actions = List<Action>()
  for (place, first, second) in steps {
    actions.push(:let(place, :word(5), []))
    actions.extend([:cut(place, first), :cut(place, second), :dump])
  }

  check_against_model(actions, room)
}

// Words the run of a program of the user's own.
part of report

import printf
import ./basic { Number, Program }
import ./interpreter
import ./space { Row }

// `room` is what the descriptors leave of RAM, which is negative if they don't fit themselves.
pub fn lack_of_ram(program: Program, room: Int) -> Text {
  variables = counted(program.variables, "variable")
  if room < 0 { return "RAM has no room for the descriptors of {variables}" }
  "with {variables}, RAM only has room for --space {room}"
}

pub fn program_heading(file_name: Str, program: Program, space_bytes: Size) -> Text {
  variables = counted(program.variables, "variable")
  """
    {banner(space_bytes)}
    Running {printf.replace_control_chars(file_name)}, with {variables}.
    """
}

// `names` has each variable's name, by its slot.
pub fn program_event(event: interpreter.Event, names: [Text]) -> Text {
  match event {
    :printed(text) => "  {ascii(text)}"
    :pause(design, cycle_count, line) =>
      aside(design, "frozen for {clock_time(cycle_count)} in line {line}")
    :bytes_free(design, count) => aside(design, "{counted(count, "byte")} free")
    :stopped(design, stop) => aside(design, "{complaint(stop.reason)} in line {stop.place}")
    :dump(design, rows, line) => {
      lines = rows.map(row => "\n  {address_text(row.address)}  {row_text(design, row, names)}")
      "String space at line {line} ({title(design)}):{lines.join("")}"
    }
  }
}

fn row_text(design: Design, row: Row, names: [Text]) -> Text {
  match row.content {
    :live(slot) => {
      descriptor = address_text(slot * layout.descriptor_bytes)
      "{string_text(design, row.bytes)}  {names[slot]} at {descriptor}"
    }
    :dead => "{string_text(design, row.bytes)}  dead"
    :garbage | :filler => "{counted(row.bytes.size, "byte")} of garbage"
    :free => "{counted(row.bytes.size, "byte")} free"
  }
}

// A string in quotes, and then any trailer's bytes in the order that they have in RAM.
fn string_text(design: Design, bytes: [u8]) -> Text {
  length = bytes.size - design.trailer_bytes
  quoted = "\"{ascii(bytes[..length])}\""
  [low, high] = bytes[length..] else return quoted
  "{quoted}  {hex(low, 2)} {hex(high, 2)}"
}

fn address_text(address: Int) -> Text { "${hex(address, 4)}" }

fn hex(number: Int, digits: Size) -> Text { number.hex(digits).upper_ascii() }

fn ascii(text: [u8]) -> Str { text.utf8() else panic("a program's strings are ASCII") }

pub fn program_summary(outcome: Pair<Number>) -> Text {
  "{figures(outcome, :lines)}\n\n{verdict(outcome, :lines, line => "in line {line}")}"
}

// Words the comparison for a terminal of 80 columns.
part program_report

import unicode
import ./cycles
import ./layout { Design }
import ./machine { Machine }
import ./pair { Pair, Run }
import ./session { Scene, Setup, Stage }

table title(design: Design) -> Str {
  :searched => "old search"
  :linked   => "back-links"
}

fn banner(space_bytes: Size) -> Text {
  """
    THE FORTUNE TELLER'S FREEZE
    A Sibyl-79 at 1 MHz, with {counted(space_bytes, "byte")} of string space.
    """
}

pub fn heading(setup: Setup) -> Text {
  """
    {banner(setup.space_bytes)}
    {counted(setup.cards, "card")}, {counted(setup.visitors, "visitor")}, seed {setup.seed}.
    """
}

pub fn transcript(scene: Scene) -> Text {
  caption = match scene.stage {
    :dealing => "Before the first visitor:"
    :reading(visitor) => "Visitor {visitor.with_commas()}:"
  }

  lines = scene.events.map(event => match event {
    :line(text) => "  {text}"
    :pause(design, cycle_count) => aside(design, "frozen for {clock_time(cycle_count)}")
    :out_of_space(design) => aside(design, complaint(:out_of_space))
  })

  ([caption] + lines).join("\n")
}

fn aside(design: Design, what: Str) -> Text { "      . . . {title(design)}: {what} . . ." }

pub fn summary(outcome: Pair<Stage>) -> Text {
  [
    figures(outcome, :fortunes),
    why_it_freezes(outcome.searched.machine),
    the_cure(outcome.linked.machine),
    verdict(outcome, :fortunes, during),
  ].join("\n\n")
}

fn during(stage: Stage) -> Text {
  match stage {
    :dealing => "while naming the cards"
    :reading(visitor) => "during visitor {visitor.with_commas()}'s reading"
  }
}

// The words for what a run counts.
table Output | label: Str      | verb: Str | noun: Str {
  fortunes   | "Fortunes told" | "told"    | "fortune"
  lines      | "Lines printed" | "printed" | "line"
}

fn figures<Place: Plain>(outcome: Pair<Place>, output: Output) -> Text {
  searched = column(outcome.searched, output)
  linked = column(outcome.linked, output)
  var rows: List<List<Text>> = [["", title(:searched), title(:linked)]]
  for row, (label, figure) in searched { rows.push([label, figure, linked[row].1]) }

  unicode.format_table(rows, [:left, :right, :right]).trim_end()
}

// One machine's figures, each with its label.
fn column<Place: Plain>(run: Run<Place>, output: Output) -> List<(Text, Text)> {
  machine = run.machine
  pauses = machine.pauses
  usage = machine.space.usage()
  average = if pauses.count == 0 { "-" } else { (pauses.total_cycles / pauses.count).with_commas() }
  [
    (output.label, run.outputs.with_commas()),
    ("Collections", pauses.count.with_commas()),
    ("Longest pause, in cycles", pauses.longest.cycles().with_commas()),
    ("  by the clock", clock_time(pauses.longest.cycles())),
    ("  descriptors read", pauses.longest.count(:read_descriptor).with_commas()),
    ("  bytes moved", pauses.longest.count(:copy_byte).with_commas()),
    ("Average pause, in cycles", average),
    ("All pauses, in cycles", pauses.total_cycles.with_commas()),
    ("  by the clock", clock_time(pauses.total_cycles)),
    ("Other string work, in cycles", machine.other_work.cycles().with_commas()),
    ("Live strings at the end", usage.strings.with_commas()),
    ("  bytes of text", usage.text_bytes.with_commas()),
    ("  bytes of links", usage.link_bytes.with_commas()),
    ("  bytes to spare", usage.spare_bytes.with_commas()),
  ]
}

fn why_it_freezes(searched: Machine) -> Text {
  if searched.pauses.count == 0 {
    return "The old machine never had to collect. Try more visitors, or less space."
  }

  descriptors = searched.space.descriptors.with_commas()
  searches = counted(searched.pauses.longest.count(:start_search), "time")
  """
    Why it freezes: to find each next string to move, the old collector reads all
    {descriptors} descriptors. In its longest pause, it did that {searches}.
    Twice the strings would mean twice the searches, each twice as long.
    """
}

fn the_cure(linked: Machine) -> Text {
  price = counted(linked.space.usage().link_bytes, "byte")
  """
    The cure: two bytes after each string name its descriptor, or mark it as dead,
    so one sweep from the top finds every string without a search.
    The price is {price} of live links, and a space that fills sooner.
    """
}

// Each machine has passed its audit, or it would have panicked. `when` words the place of a stop.
fn verdict<Place: Plain>(outcome: Pair<Place>, output: Output, when: fn(Place) -> Text) -> Text {
  var lines = [stop_notice(outcome.searched, when), stop_notice(outcome.linked, when)].filter_map(
    line => line
  )
  shared = min(outcome.searched.outputs, outcome.linked.outputs)
  if shared > 0 {
    lines.push("Both machines {output.verb} the same {counted(shared, output.noun)}.")
  }

  lines.push("Checked: every live string is intact, and every back-link leads to its owner.")
  lines.join("\n")
}

table complaint(reason: machine.Error) -> Str {
  :out_of_space    => "out of string space"
  :string_too_long => "string too long"
}

fn stop_notice<Place: Plain>(run: Run<Place>, when: fn(Place) -> Text) -> Text? {
  stop = try run.stop
  """
    ?{complaint(stop.reason).upper_ascii()} ({title(run.machine.space.design)}) {when(stop.place)}.
    That machine stopped there, so its figures cover only part of the session.
    """
}

// How long someone at the keyboard would wait. It's rounded down.
fn clock_time(cycle_count: Int) -> Text {
  millis = cycle_count / (cycles.per_second / 1000)
  seconds = millis / 1000
  if cycle_count > 0 and millis == 0 { return "< 1 ms" }
  if seconds < 1 { return "{millis} ms" }
  if seconds < 60 { return "{seconds}.{millis / 100 % 10} s" }
  if seconds < 3600 { return "{seconds / 60} min {seconds % 60} s" }
  "{(seconds / 3600).with_commas()} h {seconds / 60 % 60} min"
}

fn counted(count: Int, noun: Str) -> Text {
  "{count.with_commas()} {noun}{if count == 1 { "" } else { "s" }}"
}

// These spoil a machine, for the tests of the checks that a session and the interpreter make.

pub fn spoil_string<Place: Plain>(edit run: Run<Place>, variable: Slot, text: Str) {
  run.machine.let(variable, [Part.of(text.bytes)])
}

pub fn misdirect_link<Place: Plain>(edit run: Run<Place>, variable: Slot) {
  machine.misdirect_link(edit run.machine, variable)
}

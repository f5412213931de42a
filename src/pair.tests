// Helpers for the tests that spoil a machine, to see that a session or the interpreter notices.
import runtime
import tasks

pub fn spoil_string<Place: Plain>(edit run: Run<Place>, variable: Slot, text: Str) {
  run.machine.let(variable, [Part.of(text.bytes)])
}

pub fn misdirect_link<Place: Plain>(edit run: Run<Place>, variable: Slot) {
  machine.misdirect_link(edit run.machine, variable)
}

// The message of the panic that the work ends in, if it does.
pub fn panic_message(work: concurrent fn()) -> Text? {
  tasks.isolated(work) catch _ { return (try runtime.last_stop()).message }
  none
}

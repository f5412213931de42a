// Keeps what's been printed from waiting in the buffer of a file or a pipe, where Ctrl-C would lose
// it. Flushing after each line would make heavy printing slow, so a thread does it by the clock.
//
// This relies on one thread's flush writing out what another has printed. Stet's runtime does that,
// but we haven't found it promised in the docs. Only test/interrupt.sh would notice if it stopped,
// since output.tests has no real buffer.
import cores
import tasks

const flush_interval = 100ms

// A thread from `cores.each` would take a core away from the old collector's searches.
locked port Flusher = cores.Crew<Duration>

type Finished { exit_code: u8 }

// Runs `work` and returns its exit code. Its output is flushed meanwhile, even if it never waits.
pub fn with_regular_flushes(work: concurrent fn() -> u8) -> u8 {
  with Flusher = cores.Crew<Duration>.new() {
    cores.with_threads(Flusher, () => {
      // If the system has no thread to spare, the work is still worth doing.
      _ = Flusher.start(flush_interval)

      // Failing cancels the flusher's sleep, where returning would wait for it forever.
      fail Finished { exit_code: work() }
    }, flush_every) catch finished {
      finished.exit_code
    }
  }
}

// Output that can't be written is reported as the program exits.
fn flush_every(interval: Duration) {
  while tasks.sleep(interval) is :woke { _ = Stdout.flush() }
}

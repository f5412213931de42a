import system { FakeStdout }

with Stdout, Console = FakeStdout.new()

test "the output is flushed in every second of the work" {
  _ = with_regular_flushes(() => {
    for _ in 0..5 {
      flushes = Stdout.flush.calls.size
      _ = tasks.sleep(1s)
      expect Stdout.flush.calls.size > flushes
    }

    0
  })
}

test "the work's exit code is returned without waiting for the next flush" {
  started = Clock.monotonic()
  expect with_regular_flushes(() => 7) == 7
  expect Clock.monotonic() - started < flush_interval
}

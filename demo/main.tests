import system { FakeStdout }

test "only the remembered translations are left after four rushes" with Console = FakeStdout.new() {
  report = run_days(300)
  expect report.is_within_bound()

  // Each day 309 sentences are read in, and 7 of them are remembered.
  expect report.calls.one_lock + report.calls.more_locks == 4 * (309 + 302)
}

import system { FakeLog, FakeStdout }

test "the demo answers each kind of question" {
  var stdout = FakeStdout.new()
  code = with Console = edit stdout, Log = FakeLog.new() { main() }
  expect code == 0
  lines = stdout.out.utf8_lossy().lines().map(line => "{line}")
  expect lines[..6] == [
    "Restart with shop at 3, bank at 3, warehouse at 1.",
    "Deliver \"reserve\" again.",
    "Deliver \"paid\" again.",
    "Could \"reserve\" have arrived before the charge? Yes, with shop at 2, bank at 0, warehouse at 2.",
    "Could \"ship\" have arrived before the charge? No.",
    "The checkpoint at entry 1 of log 1 can never be used.",
  ]

  expect lines.size == 7 and lines[6].starts_with("Refused, since messages form a causal loop: ")
}

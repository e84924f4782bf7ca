import system { FakeLog, FakeStdout }

test "the caller reaches the studio only once the producer allows it" {
  var stdout = FakeStdout.new()
  code = with Console = edit stdout, Log = FakeLog.new() { main() }
  expect code == 0

  printed = stdout.out.utf8_lossy()
  (before, after) = printed.cut_text("The producer allows it.")
  expect before.contains("caller -> earphone A, at -24 dB")
  expect before.contains("\"B talks\" is held: it doesn't fit beside \"A talks\"")
  expect before.contains("can't route \"the caller on air\"")
  expect not before.contains("caller -> studio") and (try after).contains("caller -> studio")
}

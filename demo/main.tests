import system { FakeLog, FakeStdout }

test "the strip comes back, and a cut stream doesn't" {
  var stdout = FakeStdout.new()
  code = with Console = edit stdout, Log = FakeLog.new() { main() }
  expect code == 0
  expect stdout.out.ends_with("same: true\nWithout its last byte: the data is cut short\n")
}

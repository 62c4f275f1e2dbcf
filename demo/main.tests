import system { FakeLog, FakeStdout }

test "the circuit is solved with no new entries" {
  var stdout = FakeStdout.new()
  code = with Console = edit stdout, Log = FakeLog.new() { main() }
  output = stdout.out.utf8_lossy()
  expect code == 0
  expect output.starts_with("Starting at the hub could create 20 entries.\n")
  expect output.count("creates at most 0 entries") == 6
  expect output.ends_with("Volts: 1.00 4.00 0.50 0.50 0.50 0.50\n")
}

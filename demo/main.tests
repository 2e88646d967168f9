import system { FakeLog, FakeStdout }

test "the demo prints both styles, with a flag for the firmware alone" {
  var stdout = FakeStdout.new()
  code = with Console = edit stdout, Log = FakeLog.new() { main() }
  printed = stdout.out.utf8_lossy()
  expect code == 0 and printed.count("int probe(") == 2
  expect printed.count("int has_") == 2 and printed.count("int has_firmware = 0;") == 2
}

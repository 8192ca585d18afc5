import system { FakeLog, FakeStdout }

const expected: [u8] = embed "expected.txt"

test "the day ends with its incident and each channel's history" {
  var stdout = FakeStdout.new()
  code = with Console = edit stdout, Log = FakeLog.new() { main() }
  expect code == 0
  expect stdout.out.utf8_lossy() == expected.utf8_lossy()
}

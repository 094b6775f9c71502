import system { FakeLog, FakeStdout }

test "the demo prints its three charts, without the stroke that was undone" {
  var stdout = FakeStdout.new()
  code = with Console = edit stdout, Log = FakeLog.new() { main() }
  expect code == 0

  lines = stdout.out.utf8_lossy().lines().map(line => copy line)
  expect lines.size == 37
  expect lines[9] == "# . . . . . . . . . . . . . #"
  expect lines[12] == ". # . . . o o o o o . . . # ."
  expect lines[21] == ". . # # . . . . o o o o . . . . # # . ."
  expect lines[32] == ". . . . . . . . # # . . . . . . . . . . . . . #"
}

import system { FakeLog, FakeStdout }

test "the demo prints its five charts, without the stroke that was undone" {
  var stdout = FakeStdout.new()
  code = with Console = edit stdout, Log = FakeLog.new() { main() }
  expect code == 0

  lines = stdout.out.utf8_lossy().lines().map(line => copy line)
  expect lines.size == 59
  expect lines[9] == "# . . . . . . . . . . . . . #"
  expect lines[12] == ". # . . . o o o o o . . . # ."
  expect lines[21] == ". . # # . . . . o o o o . . . . # # . ."
  expect lines[32] == ". . . . . . . . # # . . . . . . . . . . . . . #"
  expect lines[39] == ". . # # # . . . . . . . . . o o o . ."
  expect lines[42] == "# o o o o o # . . . . . o . . . . . o"
  expect lines[52] == "# + o + o + o + o + #"
  expect lines[54] == lines[52]
  expect lines[55] == "# o + o + o + o + o #"
}

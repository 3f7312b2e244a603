import system { FakeLog, FakeStdout }

test "it draws every note twice, and the pinned one in the same place" {
  var stdout = FakeStdout.new()
  code = with Console = edit stdout, Log = FakeLog.new() { main() }
  expect code == 0
  svg = stdout.out.utf8_lossy()
  expect svg.count("<rect") == 22 and svg.count(`<rect x="30" y="40"`) == 2

  // The frame grows from 150 tall, and its first note leaves the title clear.
  expect svg.count(`<rect x="30" y="190" width="260" height="150"`) == 1
  expect svg.count(`<rect x="30" y="190" width="260" height="194"`) == 1
  expect svg.count(`y="218" width="120" height="90"`) == 1
}

import system { FakeLog, FakeStdout }

test "a title is drawn in each overview in which its window is open" {
  var stdout = FakeStdout.new()
  code = with Console = edit stdout, Log = FakeLog.new() { main() }
  expect code == 0
  svg = stdout.out.utf8_lossy()
  expect desktop.map(open => svg.count(">{open.title}<")) == [4, 4, 4, 4, 1, 4, 2]
  expect not svg.contains("afresh")
}

import system { FakeLog, FakeStdout }

test "every title is drawn in both overviews, except for the closed window's" {
  var stdout = FakeStdout.new()
  code = with Console = edit stdout, Log = FakeLog.new() { main() }
  expect code == 0
  svg = stdout.out.utf8_lossy()
  expect desktop.map(open => svg.count(">{open.title}<")) == [2, 2, 2, 2, 1, 2]
}

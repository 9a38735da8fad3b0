import system { FakeLog, FakeStdout }

test "a title is drawn in each overview in which its window is open" {
  var stdout = FakeStdout.new()
  code = with Console = edit stdout, Log = FakeLog.new() { main() }
  expect code == 0
  svg = stdout.out.utf8_lossy()
  expect desktop.map(open => svg.count(">{open.title}<")) == [5, 5, 5, 5, 2, 5, 2]
  expect not svg.contains("afresh")
}

test "the selected preview is drawn enlarged, in place of the ordinary one" {
  layout = arrange(List.filled_by(6, id => window_of(id)), Rect(40, 40, 1840, 1000))
  at = layout.previews.find_where(preview => preview.window.id == 4) else panic("it's open")
  width = layout.previews[at].frame.width
  (plain, selected) = (draw(layout, none), draw(layout, 4))
  expect plain[at].text().contains("width=\"{width}\"")
  expect selected[at].text().contains("width=\"{width + swell}\"")
  for i, shapes in selected { expect (shapes.text() == plain[i].text()) == (i != at) }
}

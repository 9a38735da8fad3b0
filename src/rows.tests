// Each window's id is its position in `frames`.
fn laid_out(frames: [Rect], breaks: [Size], area: Rect) -> List<(Int, Rect)>? {
  windows = List.filled_by(frames.size, id => Window { id, frame: frames[id] })
  previews = try Stage(windows, area, Options { gap: 10 }).lay_out(windows, breaks)
  previews.map(preview => (preview.window.id, preview.frame))
}

test "a row is sorted by its windows' centers, and fills the width" {
  frames = [Rect(100, 0, 800, 800), Rect(200, 200, 400, 400)]
  expect laid_out(frames, [], Rect(0, 0, 910, 800))
    == [(1, Rect(0, 250, 300, 300)), (0, Rect(310, 100, 600, 600))]
}

test "two rows fill the height" {
  frames = [Rect(0, 0, 800, 400), Rect(0, 10, 800, 400)]
  expect laid_out(frames, [1], Rect(0, 50, 800, 410))
    == [(0, Rect(200, 50, 400, 200)), (1, Rect(200, 260, 400, 200))]
}

test "rows need room for their gaps and a pixel for each window" {
  frames = [Rect(0, 0, 800, 400), Rect(0, 0, 800, 400)]
  expect laid_out(frames, [], Rect(0, 0, 11, 1)) is none
  expect laid_out(frames, [], Rect(0, 0, 12, 1)) == [(0, Rect(0, 0, 1, 1)), (1, Rect(11, 0, 1, 1))]
}

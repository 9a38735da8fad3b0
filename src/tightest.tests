import ./geometry { Rect }
import ./input { Options }

test "a group is only cut if it's too wide for a row, to the pixel" {
  // Two of the three take 210 pixels, and all of them take 320.
  width = each(210, 319, 320)
  windows = List.filled_by(3, id => Window { id, frame: Rect(0, 0, 100, 100), group: 1 })
  stage = Stage(windows, Rect(0, 0, width, 1000), Options { gap: 10 })
  expected: List<Size> = if width == 320 { [0, 3] } else { [0, 1, 2, 3] }
  expect run_edges(stage, windows, 100) == expected
}

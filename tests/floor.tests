// A new overview's longest preview is never under four fifths of the best length.
import overview { Extent, Layout, Rect, Window, arrange }
import ./helpers { expect_rules, ids_by_row }

const area = Rect(40, 40, 1840, 1000)

// Ids count from 1. If there's a group size, that many windows at a time form a group.
fn titled(frames: [Rect], group_size: Int?) -> List<Window> {
  List.filled_by(frames.size, at => Window {
    id: at + 1,
    frame: frames[at],
    caption: Extent(150, 20),
    group: group_size.map(size => at / size),
  })
}

fn longest_side(layout: Layout) -> Int {
  layout.previews.map(preview => max(preview.frame.width, preview.frame.height)).max() else 0
}

const eight_frames = [
  Rect(400, 0, 900, 1000),
  Rect(200, 0, 800, 600),
  Rect(300, 200, 800, 500),
  Rect(600, 200, 1200, 800),
  Rect(400, 0, 1200, 800),
  Rect(100, 0, 1200, 800),
  Rect(700, 0, 900, 1000),
  Rect(800, 400, 800, 600),
]

const six_frames = [
  Rect(1100, 200, 800, 600),
  Rect(600, 400, 800, 600),
  Rect(600, 100, 800, 500),
  Rect(200, 0, 900, 1000),
  Rect(400, 0, 900, 1000),
  Rect(1000, 400, 800, 500),
]

const four_frames = [
  Rect(300, 500, 800, 500),
  Rect(800, 0, 900, 1000),
  Rect(1100, 0, 800, 500),
  Rect(800, 0, 900, 1000),
]

const twelve_frames = [Rect(0, 30, 1920, 1050); 12]

test "windows in pairs reach the floor" {
  (windows, floor) = each(
    (titled(eight_frames, 2), 414),
    (titled(six_frames, 2), 462),
    (titled(four_frames, 2), 493),
  )

  layout = arrange(windows, area)
  expect_rules(layout, windows, area)
  expect longest_side(layout) >= floor
}

test "windows without groups reach the floor too" {
  // Side by side, they allow 1090. One above the other is nearer to home, but only allows 853.
  windows = titled([Rect(500, 0, 1200, 800), Rect(600, 500, 800, 500)], none)
  expect longest_side(arrange(windows, area)) >= 872
}

test "a row for each group is preferred to larger previews, above the floor" {
  layout = arrange(titled(twelve_frames, 3), area)
  expect ids_by_row(layout) == [[1, 2, 3], [4, 5, 6], [7, 8, 9], [10, 11, 12]]
  expect layout.previews.all(preview => preview.frame.extent() == Extent(377, 206))
}

test "the floor doesn't disturb windows without groups that reach it" {
  layout = arrange(titled(eight_frames, none), area)
  expect ids_by_row(layout) == [[2, 6, 3, 5], [1, 7, 4, 8]]
  expect layout.preview(6)?.frame == Rect(417, 121, 530, 353)
}

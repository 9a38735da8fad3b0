// Exact answers at the edges of the rules, as the owner gave them. Ids count from 1.
import overview { Extent, Layout, Options, Rect, Window, arrange }
import ./helpers { arranged, captioned, enlarged, frames_by_id, ids_by_row }

fn from_one(frames: [Rect], caption: Extent = Extent(0, 0)) -> List<Window> {
  captioned(frames, caption: caption)
}

fn problem_with(windows: [Window]) -> Text {
  _ = arranged(windows) catch problem { return "{problem}" }
  panic("they're refused")
}

test "a problem has a text, and a duplicate id is reported before a lack of room" {
  first = Window { id: 7, frame: Rect(0, 0, 100, 100) }
  wide = Window { ..first, caption: Extent(1200, 20) }
  expect problem_with([first, wide]) == "two windows have the id 7"
  expect problem_with([first, Window { ..wide, id: 8 }])
    == "the captions and gaps leave no room for the previews"
}

test "the right side slides the odd pixel of a hole" {
  frames = [Rect(100, 100, 200, 100), Rect(400, 100, 101, 100), Rect(700, 100, 200, 100)]
  layout = arranged(from_one(frames))
  expect frames_by_id(layout) == frames
  expect frames_by_id(layout.without(2)) == [Rect(160, 100, 200, 100), Rect(639, 100, 200, 100)]
}

test "if a row's tallest is closed first, its extra height stays empty" {
  frames = [
    Rect(100, 0, 100, 100),
    Rect(100, 150, 100, 300),
    Rect(400, 250, 100, 100),
    Rect(100, 500, 100, 100),
  ]

  layout = arranged(from_one(frames))
  expect frames_by_id(layout) == frames and ids_by_row(layout) == [[1], [2, 3], [4]]
  expect frames_by_id(layout.without(2).without(3))
    == [Rect(100, 60, 100, 100), Rect(100, 440, 100, 100)]
  expect frames_by_id(layout.without(3).without(2))
    == [Rect(100, 160, 100, 100), Rect(100, 340, 100, 100)]
}

test "a caption with no height takes its width, but no caption gap" {
  preview = arranged(from_one([Rect(0, 100, 100, 100)], Extent(300, 0))).previews[0]
  expect preview.frame == Rect(100, 100, 100, 100)
  expect preview.caption == Rect(0, 200, 300, 0)
  expect preview.bounds == Rect(0, 100, 300, 100)
}

test "a caller can tell that two enlarged previews overlap, and can read the gap and the area" {
  layout = arranged(from_one([0, 900, 1800].map(x => Rect(x, 0, 900, 600))))
  ordinary = frames_by_id(layout)
  expect ordinary[..2] == [Rect(0, 0, 435, 290), Rect(110, 310, 435, 290)]
  (first, second) = (enlarged(layout, 1, 20).frame, enlarged(layout, 2, 20).frame)
  expect first == Rect(0, 0, 455, 303) and second == Rect(100, 297, 455, 303)
  expect first.overlaps(second) and not first.overlaps(ordinary[1])
  expect layout.gap == 20 and layout.area == Rect(0, 0, 1000, 600)
}

fn column_of_two(caption: Extent) -> Layout {
  windows = from_one([Rect(0, 0, 1000, 1000), Rect(0, 1000, 1000, 1000)], caption)
  arrange(windows, Rect(0, 0, 200, 250), Options { gap: 10, caption_gap: 0 })
}

test "a caption only stops an enlarged preview if it's drawn" {
  (width, frame, caption) = each(
    (0, Rect(35, 0, 130, 130), Rect(100, 130, 0, 20)),
    (2, Rect(45, 0, 110, 110), Rect(99, 110, 2, 20)),
  )

  layout = column_of_two(Extent(width, 20))
  expect frames_by_id(layout) == [Rect(50, 0, 100, 100), Rect(50, 130, 100, 100)]
  preview = enlarged(layout, 1, 50)
  expect preview.frame == frame and preview.caption == caption
}

import overview { Extent, Layout, Options, Preview, Rect, Window, arrange }
import ./helpers {
  arranged, corner_windows, enlarged, gap_of_20, grid, ids_by_row, inside_margins, not_afresh,
  numbered, screen, small_screen,
}

// Leaves window 0 at (255, 150, 490, 300).
fn after_a_close() -> Layout {
  arranged(numbered([Rect(0, 0, 1960, 1200), Rect(10, 0, 1960, 1200)])).without(1)
}

fn with_a_newcomer() -> Layout {
  not_afresh(after_a_close().with_opened(Window { id: 2, frame: Rect(1000, 400, 400, 800) }))
}

fn three_in_a_row(caption: Extent, trim_captions_to: Int? = none) -> Layout {
  windows = List.filled_by(3, id => Window { id, frame: Rect(900 * id, 0, 900, 600), caption })
  arrange(windows, small_screen, Options { gap: 20, trim_captions_to })
}

test "the longer side grows around the center, and an odd pixel goes right or down" {
  layout = after_a_close()
  expect layout.preview(0)?.frame == Rect(255, 150, 490, 300)
  expect enlarged(layout, 0, 10).frame == Rect(250, 147, 500, 306)
  expect enlarged(layout, 0, 49).frame == Rect(231, 135, 539, 330)
  expect enlarged(layout, 0, 2).frame == Rect(254, 150, 492, 301)
}

test "no pixels give the ordinary preview, and a closed window has none" {
  layout = after_a_close()
  expect layout.enlarged(0, 0) == layout.preview(0)
  expect layout.enlarged(1, each(0, 10)) is none
}

test "a newcomer spreads into the gap" {
  layout = with_a_newcomer()
  expect layout.preview(2)?.frame == Rect(765, 200, 100, 200)
  expect enlarged(layout, 2, 20).frame == Rect(760, 190, 110, 220)
}

test "its caption stays centered below it" {
  layout = three_in_a_row(Extent(100, 20))
  expect layout.preview(1)?.caption == Rect(450, 413, 100, 20)
  Preview { window, row, frame, caption, bounds } = enlarged(layout, 1, 12)
  expect window.id == 1 and row == 0
  expect frame == Rect(334, 190, 332, 221) and caption == Rect(450, 417, 100, 20)
  expect bounds == Rect(334, 190, 332, 247)
}

test "a caption that an odd pixel has nudged doesn't turn back" {
  windows = [
    Window { id: 1, frame: Rect(0, 0, 1400, 900), caption: Extent(180, 20) },
    Window { id: 2, frame: Rect(700, 100, 1200, 800), caption: Extent(90, 20), group: 7 },
    Window { id: 3, frame: Rect(1500, 600, 200, 100), group: 7 },
  ]

  layout = arrange(windows, inside_margins, Options { trim_captions_to: 200 })
  expect layout.preview(2)?.frame == Rect(943, 318, 753, 502)
  expect layout.preview(2)?.caption.x == 1274
  expect enlarged(layout, 2, each(1..=20)).caption.x == 1275
  Preview { frame, caption, .. } = enlarged(layout, 2, 20)
  expect frame == Rect(933, 312, 773, 515) and caption == Rect(1275, 833, 90, 20)
}

test "a trimmed caption keeps its size" {
  layout = three_in_a_row(Extent(900, 20), 200)
  expect layout.preview(1)?.caption == Rect(340, 413, 320, 20)
  Preview { frame, caption, .. } = enlarged(layout, 1, 12)
  expect frame == Rect(334, 190, 332, 221) and caption == Rect(340, 417, 320, 20)
}

test "asking changes nothing" {
  layout = three_in_a_row(Extent(100, 20))
  first = layout.enlarged(1, 12)
  expect layout.enlarged(1, 12) == first
  expect layout.preview(1)?.frame == Rect(340, 194, 320, 213)
  expect layout == three_in_a_row(Extent(100, 20))
}

test "at the edge of the area it grows inward" {
  layout = three_in_a_row(Extent(100, 20))
  expect enlarged(layout, 0, 12).frame == Rect(0, 190, 332, 221)
  expect enlarged(layout, 0, 12).caption == Rect(116, 417, 100, 20)
  expect enlarged(layout, 2, 12).frame == Rect(668, 190, 332, 221)
}

test "it stops when it spans the area" {
  expect enlarged(after_a_close(), 0, each(490, 491, Int.max_value())).frame
    == Rect(10, 0, 980, 600)
}

test "it stops at life size" {
  layout = arranged(corner_windows)
  expect layout.enlarged(0, 10) == layout.preview(0)

  shrunk = arranged(numbered([Rect(0, 0, 510, 300), Rect(490, 0, 510, 300)])).without(1)
  expect shrunk.preview(0)?.frame.extent() == Extent(490, 288)
  expect enlarged(shrunk, 0, each(20, 21, 500)).frame.extent() == Extent(510, 300)
}

test "it slides away from a neighbor that it reaches, and stops at the area's edge" {
  layout = with_a_newcomer()
  expect enlarged(layout, 2, 80).frame == Rect(745, 160, 140, 280)
  expect enlarged(layout, 2, 100).frame == Rect(745, 150, 150, 300)
  expect enlarged(layout, 2, 1000).frame == Rect(745, 45, 255, 510)
}

test "between two neighbors it fills the gaps, and no more" {
  layout = three_in_a_row(Extent(100, 20))
  expect enlarged(layout, 1, each(40, 41, 500)).frame == Rect(320, 181, 360, 240)
}

test "with no gap to spread into, it stays as it is" {
  windows = numbered(List.filled(9, Rect(0, 0, 1000, 1000)))
  layout = arrange(windows, Rect(0, 0, 300, 300), Options { gap: 0 })
  id = each(0..9)
  expect layout.enlarged(id, 10) == layout.preview(id)
}

test "it keeps off the caption above, and keeps its own off the preview below" {
  layout = grid(1, 3, Extent(300, 20))
  expect layout.preview(1)?.frame == Rect(100, 130, 100, 100)
  Preview { frame, caption, .. } = enlarged(layout, 1, 500)
  expect frame == Rect(90, 120, 120, 120) and caption == Rect(0, 240, 300, 20)
}

test "it can spread past the gap, into the space over a neighbor's wide caption" {
  tall = Window { id: 2, frame: Rect(1800, 0, 150, 900), caption: Extent(320, 20) }
  layout = not_afresh(three_in_a_row(Extent(100, 20)).with_changed(tall))
  expect layout.preview(2)?.caption.x == 680
  frame = enlarged(layout, 1, 60).frame
  expect (frame.x, frame.right()) == (320, 700)
}

test "it keeps growing with its caption beside a lower preview" {
  windows = [
    Window { id: 1, frame: Rect(700, 700, 700, 300), caption: Extent(200, 20) },
    Window { id: 2, frame: Rect(300, 0, 1200, 500), caption: Extent(100, 20) },
    Window { id: 3, frame: Rect(600, 100, 600, 900), caption: Extent(200, 20) },
    Window { id: 4, frame: screen, caption: Extent(50, 20) },
  ]

  layout = arrange(windows, inside_margins, Options { gap: 8 })
  expect layout.preview(4)?.frame == Rect(776, 315, 927, 521)
  Preview { frame, caption, .. } = enlarged(layout, 4, 40)
  expect frame == Rect(768, 307, 967, 544) and caption == Rect(1226, 857, 50, 20)
}

test "it keeps growing past the level of a diagonal preview that it never meets" {
  windows = numbered([
    screen,
    Rect(0, 200, 1100, 800),
    Rect(600, 0, 900, 500),
    Rect(500, 300, 1200, 400),
    Rect(100, 300, 400, 600),
    Rect(0, 100, 1400, 700),
    Rect(0, 0, 900, 900),
    Rect(1500, 300, 300, 300),
  ])

  layout = arrange(windows, inside_margins)
  expect layout.preview(7)?.frame == Rect(1541, 424, 160, 160)
  expect enlarged(layout, 7, 140).frame == Rect(1471, 308, 300, 300)
}

test "one with no width overlaps nothing, so only the area and its row stop it" {
  windows = numbered([Rect(0, 0, 2000, 500), Rect(1000, 0, 0, 2000)])
  layout = arrange(windows, Rect(0, 0, 200, 1000), gap_of_20)
  expect ids_by_row(layout) == [[0], [1]]
  expect enlarged(layout, 1, 2000).frame.extent() == Extent(0, 1000)
}

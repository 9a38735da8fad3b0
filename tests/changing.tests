import overview { Extent, Layout, Rect, Window, arrange }
import ./helpers {
  arranged, captioned, corner_windows, frames_by_id, ids_by_row, inside_margins, not_afresh,
  numbered, screen,
}

fn changed(layout: Layout, id: Int, frame: Rect) -> Layout {
  not_afresh(layout.with_changed(Window { id, frame }))
}

fn corner_frames() -> List<Rect> { corner_windows.map(window => window.frame) }

test "a window that shrinks keeps its preview's center, and nothing else moves" {
  var expected = corner_frames()
  expected[1] = Rect(775, 50, 150, 100)
  expect frames_by_id(changed(arranged(corner_windows), 1, Rect(700, 0, 150, 100))) == expected
}

test "a window that moves stays in its row, where its new center decides its place" {
  layout = changed(arranged(corner_windows), 0, Rect(800, 400, 300, 200))
  expect frames_by_id(layout)[..2] == [Rect(700, 0, 300, 200), Rect(380, 0, 300, 200)]
  expect frames_by_id(layout)[2..] == corner_frames()[2..]
}

test "on a tie it stays put" {
  id = each(0, 1)
  layout = changed(arranged(corner_windows), id, corner_windows[1 - id].frame)
  expect frames_by_id(layout) == corner_frames()
}

test "a window that's alone in its row keeps that row, and can part the others" {
  column = arranged(numbered([Rect(0, 0, 99, 99), Rect(0, 150, 99, 99), Rect(0, 300, 99, 99)]))
  layout = changed(column, 1, Rect(500, 900, 99, 201))
  expect ids_by_row(layout) == [[0], [1], [2]]
  expect frames_by_id(layout) == [Rect(0, 0, 99, 99), Rect(0, 119, 99, 201), Rect(0, 340, 99, 99)]
}

test "a window that's resized a pixel at a time doesn't creep" {
  frame = Rect(350, 200, 300, 200)
  var layout = arranged(numbered([frame]))
  for step in 1..=40 {
    extra = 20 - (step - 20).abs()
    layout = changed(layout, 0, Rect(350, 200, 300 + extra, 200 + extra))
  }

  expect frames_by_id(layout) == [frame]
}

test "a wide caption lowers the scale, and the rows stay" {
  titled = Window { ..corner_windows[1], caption: Extent(720, 20) }
  layout = not_afresh(arranged(corner_windows).with_changed(titled))
  expect ids_by_row(layout) == [[0, 1], [2, 3]]
  expect frames_by_id(layout).all(frame => frame.extent() == Extent(260, 173))
}

test "a wider one would take it under the floor, so that arranges afresh" {
  var windows = copy corner_windows
  windows[1].caption = Extent(800, 20)
  update = arranged(corner_windows).with_changed(windows[1])
  expect update.is_afresh and update.layout == arranged(windows)
}

test "one that's wider than the area is refused" {
  wide = Window { ..corner_windows[1], caption: Extent(1200, 20) }
  expect arranged(corner_windows).with_changed(wide) fails :no_room
}

test "changing an unknown id, or a window to what it is, does nothing" {
  layout = arranged(corner_windows)
  window = each(Window { id: 4, frame: Rect(350, 20, 300, 200) }, corner_windows[0])
  expect not_afresh(layout.with_changed(window)) == layout
  expect not_afresh(arranged([]).with_changed(window)) == arranged([])
}

test "a new group moves nothing, but draws the next newcomer" {
  layout =
    not_afresh(arranged(corner_windows).with_changed(Window { ..corner_windows[2], group: 1 }))
  expect frames_by_id(layout) == corner_frames()
  newcomer = Window { id: 4, frame: Rect(350, 20, 300, 200), group: 1 }
  expect ids_by_row(not_afresh(layout.with_opened(newcomer))) == [[0, 1], [2, 4, 3]]
}

const quarters = captioned([
  Rect(0, 0, 900, 500),
  Rect(960, 0, 900, 500),
  Rect(0, 540, 900, 500),
  Rect(960, 540, 900, 500),
])

test "restoring a maximized window arranges afresh, if the previews would stay small" {
  first = arrange(quarters, inside_margins)
  expect frames_by_id(first).all(frame => frame.extent() == Extent(832, 462))
  maximized = not_afresh(first.with_changed(Window { ..quarters[0], frame: screen }))
  expect frames_by_id(maximized).map(frame => frame.width) == [1124, 526, 526, 526]
  update = maximized.with_changed(quarters[0])
  expect update.is_afresh and update.layout == first
}

test "a window that shrinks doesn't, while the others keep the overview above the floor" {
  first = arrange(quarters, inside_margins)
  layout = not_afresh(first.with_changed(Window { ..quarters[0], frame: Rect(0, 0, 450, 250) }))
  expect frames_by_id(layout)[0] == Rect(277, 156, 416, 231)
  expect layout.previews[1..] == first.previews[1..]
}

test "nor does a change to an overview that closes have left under the floor" {
  windows = captioned([screen; 10])
  var layout = arrange(windows, inside_margins)
  for id in 3..=10 { layout = layout.without(id) }
  layout = not_afresh(layout.with_changed(Window { ..windows[0], frame: Rect(0, 0, 960, 540) }))
  expect frames_by_id(layout) == [Rect(617, 477, 221, 124), Rect(972, 415, 442, 249)]
}

test "exactly four fifths of the best length is enough" {
  // The scale is a half, and the best length stays at the width of the screen, which is 1000.
  windows = numbered([Rect(0, 0, 2000, 10)])
  (width, is_afresh) = each((1600, false), (1599, true))
  update = arranged(windows).with_changed(Window { id: 0, frame: Rect(0, 0, width, 10) })
  expect update.is_afresh == is_afresh
}

test "a window with no size has a best length of nothing, which it isn't under" {
  layout = changed(arranged(numbered([screen])), 0, Rect(5, 5, 0, 0))
  expect frames_by_id(layout)[0].extent() == Extent(0, 0)
}

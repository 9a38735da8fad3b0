import overview { Extent, Layout, Rect, Window, arrange }
import ./helpers {
  arranged, corner_windows, desktop, frames_by_id, gap_of_20, ids_by_row, not_afresh, numbered,
  screen, small_screen, travel,
}

// Its id follows those of the corners.
const fifth = Window { id: 4, frame: Rect(350, 20, 300, 200) }

// The newcomer's id is the next one.
fn opened(layout: Layout, frame: Rect) -> Layout {
  not_afresh(layout.with_opened(Window { id: layout.previews.size, frame }))
}

test "a newcomer takes the free place that's nearest its window, and nothing else moves" {
  layout = not_afresh(arranged(corner_windows).with_opened(fifth))
  expect frames_by_id(layout) == corner_windows.map(each => each.frame) + [Rect(350, 0, 300, 200)]
  expect layout.neighbor(0, :right) == 4
}

test "a newcomer prefers a row with a member of its group" {
  var windows = copy corner_windows
  windows[2].group = 1
  layout = not_afresh(arranged(windows).with_opened(Window { ..fifth, group: 1 }))
  expect frames_by_id(layout) == corner_windows.map(each => each.frame) + [Rect(350, 400, 300, 200)]
}

test "a newcomer goes after a window with the same center, which slides aside" {
  layout = opened(arranged(corner_windows), Rect(700, 0, 300, 200))
  expect ids_by_row(layout) == [[0, 1, 4], [2, 3]]
  expect frames_by_id(layout)[1] == Rect(380, 0, 300, 200)
}

test "a newcomer starts a row that's further away, if nothing has to move for that" {
  layout = opened(arranged(corner_windows), Rect(700, 0, 300, 160))
  expect frames_by_id(layout) == corner_windows.map(each => each.frame) + [Rect(700, 220, 300, 160)]
  expect ids_by_row(layout) == [[0, 1], [4], [2, 3]]
}

test "a row stays still for a newcomer that's a pixel taller" {
  y = each(0, 400)
  layout = opened(arranged(corner_windows), Rect(350, min(y, 399), 300, 201))
  expect frames_by_id(layout)[..4] == corner_windows.map(each => each.frame)
  expect frames_by_id(layout)[4] == Rect(350, min(y, 399), 300, 201)
}

test "a close leaves the scale as it was" {
  layout = arranged(numbered([Rect(0, 0, 1960, 1200), Rect(10, 0, 1960, 1200)])).without(1)
  expect frames_by_id(layout) == [Rect(255, 150, 490, 300)]
  frames = frames_by_id(opened(layout, Rect(1000, 400, 400, 200)))
  expect frames[0] == Rect(255, 150, 490, 300) and frames[1].extent() == Extent(160, 80)
}

test "an id that's already there is a duplicate" {
  expect arranged(corner_windows).with_opened(Window { ..fifth, id: 0 }) fails :duplicate_id(0)
}

test "a caption that's wider than the area is refused" {
  wide = Window { ..fifth, caption: Extent(1200, 20) }
  expect arranged(corner_windows).with_opened(wide) fails :no_room
}

test "opening into an empty overview arranges afresh" {
  update = arranged(corner_windows).without(0).without(1).without(2).without(3).with_opened(fifth)
  expect update.is_afresh and update.layout == arranged([fifth])
  expect frames_by_id(update.layout) == [fifth.frame]
}

test "the scale falls as little as will do, here by starting a row" {
  full = opened(opened(arranged(corner_windows), fifth.frame), Rect(350, 400, 300, 200))
  expect frames_by_id(full)[5] == Rect(350, 400, 300, 200)
  layout = opened(full, Rect(100, 50, 300, 200))
  expect ids_by_row(layout) == [[0, 4, 1], [6], [2, 5, 3]]
  expect frames_by_id(layout).all(frame => frame.extent() == Extent(279, 186))
  expect frames_by_id(layout)[0] == Rect(11, 0, 279, 186)
}

test "a fall to under four fifths of the best length arranges afresh" {
  small = [Rect(0, 0, 100, 100), Rect(0, 250, 100, 100), Rect(0, 500, 100, 100)]
  layout = arranged(numbered(small))
  expect ids_by_row(layout) == [[0], [1], [2]]
  update = layout.with_opened(Window { id: 3, frame: small_screen })
  expect update.is_afresh and update.layout == arranged(numbered(small + [small_screen]))
}

test "a fall to exactly four fifths doesn't" {
  // The best length is 500. Beside one of the small windows, there's room for the area's height
  // less 120.
  windows = numbered([Rect(0, 0, 100, 100), Rect(0, 250, 100, 100), Rect(0, 0, 500, 500)])
  height = each(519, 520)
  update = arrange(windows[..2], Rect(0, 0, 1000, height), gap_of_20).with_opened(windows[2])
  expect update.is_afresh == (height == 519)
  expect update.is_afresh or frames_by_id(update.layout)[2].extent() == Extent(400, 400)
}

test "a newcomer is let in where it fits, even if a new overview would be refused" {
  // From top to bottom, the two wide captions would come first and need a row each.
  windows = List.filled_by(4, id => Window {
    id,
    frame: Rect(200 * id, [0, 60, 70, 10][id], 400, 400),
    caption: Extent([700, 200, 200, 700][id], 20),
  })

  area = Rect(0, 0, 1000, 100)
  lowest = Window { ..windows[3], frame: Rect(600, 80, 400, 400) }
  layout = arrange(windows[..3] + [lowest], area).without(3)

  // With the taller caption, the scale has to fall, and there's no best length to hold it to.
  (caption_height, length) = each((20, 12), (24, 10))
  newcomer = Window { ..windows[3], caption: Extent(700, caption_height) }
  expect arrange(windows[..3] + [newcomer], area) fails :no_room
  after = not_afresh(layout.with_opened(newcomer))
  expect ids_by_row(after) == [[0, 1], [2, 3]]
  expect frames_by_id(after).all(frame => frame.extent() == Extent(length, length))
}

test "on average, opening moves the previews less than half as far as arranging again" {
  var gentle = 0.0, fresh = 0.0
  for seed in 0..64 {
    windows = desktop(u32(seed), 6 + seed % 16)
    layout = arrange(windows[1..], screen)
    gentle += travel(layout, layout.with_opened(windows[0]).layout)
    fresh += travel(layout, arrange(windows, screen))
  }

  expect gentle < fresh / 2.0
}

test "a tie goes to a row that's already there, and then to the higher one" {
  expect ids_by_row(opened(arranged(corner_windows), Rect(350, 200, 300, 200)))
    == [[0, 4, 1], [2, 3]]

  // At 135, it's 85 pixels from its place in the top row, and from one between the rows.
  y = each(135, 136)
  expect opened(arranged(corner_windows), Rect(450, y, 100, 100)).preview(4)?.frame
    == Rect(450, if y == 135 { 50 } else { 220 }, 100, 100)
}

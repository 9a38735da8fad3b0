import ./geometry { Extent }
import ./input { Options, Window }
import ./preview { preview_at }
import ./tile { Tile }

// A preview of 100 by 100, of a window that's ten times that.
fn square(row: Size, x: Int, y: Int, caption: Extent = Extent(0, 0)) -> Preview {
  window = Window { id: row, frame: Rect(0, 0, 1000, 1000), caption }
  preview_at(Tile(window, 100, Options {}), row, x, y)
}

const area = Rect(0, 0, 1000, 1000)

test "it passes what's diagonal, until it meets a side of it, and then slides along that" {
  selection = Selection([square(0, 190, 170), square(1, 300, 300)], 1, area)
  expect selection.enlarge(60).frame == Rect(270, 270, 160, 160)
  expect selection.enlarge(100).frame == Rect(250, 270, 200, 200)
}

test "if it meets a corner exactly, it slides the way that lets it grow more" {
  selection = Selection([square(0, 190, 190), square(1, 300, 300)], 1, Rect(0, 0, 1000, 420))
  expect selection.enlarge(100).frame == Rect(290, 220, 200, 200)
}

test "a preview far below doesn't stop a caption from sliding over it" {
  selection = Selection([square(0, 0, 0, Extent(100, 20)), square(1, 101, 500)], 0, area)
  expect selection.enlarge(40).caption == Rect(20, 146, 100, 20)
}

test "an odd pixel goes to the right, though that nudges the caption over a preview far below" {
  selection = Selection([square(0, 300, 300, Extent(51, 20)), square(1, 375, 700)], 0, area)
  expect selection.enlarge(1).frame == Rect(300, 300, 101, 101)
  expect selection.enlarge(1).caption == Rect(325, 407, 51, 20)
}

test "a caption that's been nudged over a preview slides back off it, and goes on" {
  selection = Selection([square(0, 300, 0, Extent(51, 20)), square(1, 375, 146)], 0, area)
  expect selection.enlarge(19).caption == Rect(325, 125, 51, 20)
  expect selection.enlarge(20).caption == Rect(325, 126, 51, 20)
  expect selection.enlarge(21).caption == Rect(324, 127, 51, 20)

  // Then the frame itself lands on it.
  expect selection.enlarge(each(46, 60)).caption == Rect(324, 152, 51, 20)
}

test "one that can only grow leftward isn't nudged, and passes such a preview" {
  // The lower one starts at the caption's right edge, and is too low for the frame to reach.
  previews = [square(0, 300, 0, Extent(51, 60)), square(0, 400, 0), square(1, 375, 186)]
  expect Selection(previews, 0, area).enlarge(22).frame == Rect(278, 0, 122, 122)
}

test "one with no width grows away from a preview while it can, and then through it" {
  window = Window { id: 0, frame: Rect(0, 0, 0, 1000) }
  line = preview_at(Tile(window, 100, Options {}), 0, 350, 100)
  selection = Selection([line, square(1, 300, 220)], 0, area)
  expect selection.enlarge(100).frame == Rect(350, 20, 0, 200)
  expect selection.enlarge(400).frame == Rect(350, 0, 0, 500)
}

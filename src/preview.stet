import ./geometry { Coordinate, Length, Rect, doubled_center_x }
import ./input { Window }
import ./rules { doubled_distance, is_above, is_inside, is_miniature }
import ./size_rules { longest_preview }
import ./tile { Tile }

// Where one window is shown in the overview.
pub type Preview {
  pub readonly window: Window,
  // Rows are counted from 0, at the top.
  pub readonly row: Size,
  // Where to draw the window's contents.
  pub readonly frame: Rect,
  // Where to draw its title.
  pub readonly caption: Rect,
  // The smallest rectangle that holds both.
  pub readonly bounds: Rect,
}
  // A preview keeps its window's proportions, and is never larger than life.
  claim is_miniature(@frame.width, @frame.height, @window.frame)
  // Its caption is centered below it, to within half a pixel, and doesn't overlap it.
  claim is_above(@frame, @caption, 0) and doubled_distance(@frame, @caption) <= 1
  claim is_inside(@frame, @bounds) and is_inside(@caption, @bounds)

// Puts a tile's top left corner at x and y.
pub fn preview_at(tile: Tile, row: Size, x: Coordinate, y: Coordinate) -> Preview {
  proved require x + tile.width < 1 << 31 and y + tile.height < 1 << 31 and tile.height < 1 << 31
  claim result.window == tile.window and result.row == row
  claim result.bounds.x == x and result.bounds.width == tile.width
  claim result.bounds.y == y and result.bounds.height == tile.height

  Tile { window, picture, caption, width, height } = tile
  caption_x = x + (width - caption.width) / 2
  Preview {
    window,
    row,
    frame: Rect(x + tile.indent(), y, picture.width, picture.height),
    caption: Rect(caption_x, y + height - caption.height, caption.width, caption.height),
    bounds: Rect(x, y, width, height),
  }
}

// The longest side of any preview.
pub fn longest_of(previews: [Preview]) -> Length {
  claim result == longest_preview(previews)

  var longest: Length = 0
  for preview in previews { longest = max(longest, preview.frame.extent().long_side()) }

  longest
}

internal fn Preview.moved(self, across: Int, down: Int, row: Size) -> Preview {
  proved require can_shift(@bounds, across, down)

  Preview {
    window: @window,
    row,
    frame: shifted(@frame, across, down),
    caption: shifted(@caption, across, down),
    bounds: shifted(@bounds, across, down),
  }
}

// The same preview in another frame. Its caption keeps its size and its distance below, and moves
// this far to the right.
internal fn Preview.reframed(self, frame: Rect, across: Int) -> Preview {
  proved require is_miniature(frame.width, frame.height, @window.frame)
  proved require can_follow(@caption, across, @frame, frame)

  caption = shifted(@caption, across, frame.bottom() - @frame.bottom())
  (left, right) = (min(frame.x, caption.x), max(frame.right(), caption.right()))
  bounds = Rect(left, frame.y, right - left, caption.bottom() - frame.y)
  Preview { ..self, frame, caption, bounds }
}

fn shifted(rect: Rect, across: Int, down: Int) -> Rect {
  proved require can_shift(rect, across, down)

  Rect(rect.x + across, rect.y + down, rect.width, rect.height)
}

// Whether the rectangle's edges would still fit in 32 bits.
spec fn can_shift(rect: Rect, across: Int, down: Int) -> Bool {
  -(1 << 31) <= rect.x + across
    and rect.x + rect.width + across < 1 << 31
    and -(1 << 31) <= rect.y + down
    and rect.y + rect.height + down < 1 << 31
}

// Whether moving this far would center a caption below `now`, and both would fit in one rectangle.
spec fn can_follow(caption: Rect, across: Int, was: Rect, now: Rect) -> Bool {
  down = now.y + now.height - was.y - was.height
  -1 <= doubled_center_x(caption) + 2 * across - doubled_center_x(now) <= 1
    and can_shift(caption, across, down)
    and caption.y + caption.height + down - now.y < 1 << 31
}

// The terms that the package's claims are written in. They share no code with what they judge.
import ./geometry { Extent, Rect }
import ./input { Options, Window }
import ./neighbors { Direction }
import ./preview { Preview }

// Whether width by height is the real rectangle at life size or smaller. The shorter side is within
// half a pixel of its exact share of the longer, or is 1 where it would have rounded to nothing.
pub spec fn is_miniature(width: Int, height: Int, real: Rect) -> Bool {
  min(1, real.width) <= width <= real.width
    and min(1, real.height) <= height <= real.height
    and if real.width >= real.height {
      is_rounded(height, real.height * width, real.width)
    } else {
      is_rounded(width, real.width * height, real.height)
    }
}

spec fn is_rounded(side: Int, numerator: Int, denominator: Int) -> Bool {
  error = side * denominator - numerator
  -denominator <= 2 * error <= denominator or (side == 1 and error > 0)
}

pub spec fn is_inside(inner: Rect, outer: Rect) -> Bool {
  outer.x <= inner.x
    and inner.x + inner.width <= outer.x + outer.width
    and outer.y <= inner.y
    and inner.y + inner.height <= outer.y + outer.height
}

pub spec fn is_left_of(a: Rect, b: Rect, gap: Int) -> Bool { a.x + a.width + gap <= b.x }
pub spec fn is_above(a: Rect, b: Rect, gap: Int) -> Bool { a.y + a.height + gap <= b.y }

// Whether a caption has all the room that its window asked for, unless the options trim it. Even
// then it keeps its height, and is as wide as the limit or its preview, whichever is greater.
pub spec fn is_room_for_title(
  caption: Extent,
  picture_width: Int,
  window: Window,
  options: Options,
) -> Bool {
  allowed = max(options.trim_captions_to else window.caption.width, picture_width)
  caption.height == window.caption.height and caption.width == min(window.caption.width, allowed)
}

// Whether a preview's caption has that room, and is the caption gap below it.
pub spec fn is_captioned(preview: Preview, options: Options) -> Bool {
  Preview { window, frame, caption, .. } = preview
  is_room_for_title(
    Extent { width: caption.width, height: caption.height },
    frame.width,
    window,
    options,
  ) and (caption.height == 0 or caption.y == frame.y + frame.height + options.caption_gap)
}

// Twice the distance between two centers, from left to right.
pub spec fn doubled_distance(a: Rect, b: Rect) -> Int {
  (2 * (a.x - b.x) + a.width - b.width).abs()
}

// Whether a's center is strictly to the left of b's.
pub spec fn is_centered_left_of(a: Rect, b: Rect) -> Bool { a.width - b.width < 2 * (b.x - a.x) }

// Whether a is read before b: it's earlier in the same row, or in a higher row.
pub spec fn precedes(a: Preview, b: Preview, gap: Int) -> Bool {
  if a.row == b.row {
    is_left_of(a.bounds, b.bounds, gap) and not is_centered_left_of(b.window.frame, a.window.frame)
  } else {
    a.row < b.row and is_above(a.bounds, b.bounds, gap)
  }
}

pub spec fn is_in_reading_order(previews: [Preview], gap: Int) -> Bool {
  every j in 0..previews.size {
    every i in 0..j { precedes(previews[i], previews[j], gap) }
  }
}

// Whether previews in reading order have rows that are numbered from 0, with none skipped.
pub spec fn skips_no_row(previews: [Preview]) -> Bool {
  every i, preview in previews { preview.row <= row_count(previews, i) }
}

// How many rows the first few previews take up.
pub spec fn row_count(previews: [Preview], count: Int) -> Int {
  if 0 < count <= previews.size { previews[count - 1].row + 1 } else { 0 }
}

// Whether the previews are in rows, a gap apart and inside the area.
pub spec fn is_laid_out(previews: [Preview], area: Rect, gap: Int) -> Bool {
  is_in_reading_order(previews, gap)
    and skips_no_row(previews)
    and every preview in previews { is_inside(preview.bounds, area) }
}

pub spec fn has_distinct_ids(windows: [Window]) -> Bool {
  every j in 0..windows.size {
    every i in 0..j { windows[i].id != windows[j].id }
  }
}

pub spec fn is_shared_id(id: Int, windows: [Window]) -> Bool {
  any j in 0..windows.size {
    windows[j].id == id and any i in 0..j { windows[i].id == id }
  }
}

// Whether there's room for all of the windows side by side, with a pixel and a whole caption each.
pub spec fn fit_in_one_row(windows: [Window], area: Rect, options: Options) -> Bool {
  windows.sum(window => max(1, window.caption.width) + options.gap) - options.gap <= area.width
    and every window in windows {
      1 + options.caption_gap + window.caption.height <= area.height
    }
}

// Whether the preview at `to` lies in this direction from the one at `at`.
pub spec fn lies_toward(previews: [Preview], at: Int, to: Int, direction: Direction) -> Bool {
  a = previews.get(at) else return false
  b = previews.get(to) else return false
  match direction {
    :left => b.row == a.row and to < at and is_left_of(b.bounds, a.bounds, 0)
    :right => b.row == a.row and to > at and is_left_of(a.bounds, b.bounds, 0)
    :up => b.row < a.row and is_above(b.bounds, a.bounds, 0)
    :down => b.row > a.row and is_above(a.bounds, b.bounds, 0)
  }
}

// Whether it does, with no preview of that row between them, or for up and down no other row.
pub spec fn is_next_toward(previews: [Preview], at: Int, to: Int, direction: Direction) -> Bool {
  lies_toward(previews, at, to, direction) and every other in 0..previews.size {
    not (lies_toward(previews, at, other, direction)
      and lies_toward(previews, other, to, direction))
  }
}

// Whether the preview at `to` is the one in its row whose center is nearest, along the row, to that
// of the one at `at`. Of those that are equally near, it has to be the first from the left.
pub spec fn is_nearest_in_row(previews: [Preview], at: Int, to: Int) -> Bool {
  here = previews.get(at) else return false
  chosen = previews.get(to) else return false
  least = doubled_distance(here.frame, chosen.frame)
  every i, other in previews {
    distance = doubled_distance(here.frame, other.frame)
    other.row != chosen.row or least < distance or (least == distance and to <= i)
  }
}

// Whether `after` is `before` without the preview at `at`, with the others in the same order and
// barely disturbed.
pub spec fn is_gentle_removal(before: [Preview], at: Int, after: [Preview], gap: Int) -> Bool {
  closed = before.get(at) else return false
  was_alone = every i, other in before { i == at or other.row != closed.row }
  after.size == before.size - 1 and every i, now in after {
    is_gentle_move(before[if i < at { i } else { i + 1 }], now, closed, was_alone, gap)
  }
}

// A preview moves by at most half of the hole, rounded up. It only moves along its row, if that's
// the row with the hole, or else up or down if a whole row has gone.
spec fn is_gentle_move(
  was: Preview,
  now: Preview,
  closed: Preview,
  was_alone: Bool,
  gap: Int,
) -> Bool {
  across = if was.row == closed.row { (closed.bounds.width + gap + 1) / 2 } else { 0 }
  down = if was_alone { (closed.bounds.height + gap + 1) / 2 } else { 0 }
  now.window == was.window
    and now.row == (if was_alone and was.row > closed.row { was.row - 1 } else { was.row })
    and is_slide(was.frame, now.frame, across, down)
    and is_slide(was.caption, now.caption, across, down)
}

pub spec fn is_slide(was: Rect, now: Rect, max_across: Int, max_down: Int) -> Bool {
  now.width == was.width
    and now.height == was.height
    and -max_across <= now.x - was.x <= max_across
    and -max_down <= now.y - was.y <= max_down
}

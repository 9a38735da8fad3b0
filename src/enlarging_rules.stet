// The terms that the claims about an enlarged preview are written in. They share no code with what
// they judge.
import ./geometry { Rect }
import ./preview { Preview }
import ./rules { is_inside, is_left_of }
import ./size_rules { long_side_of, side_at }

// Whether its longer side has this length, and its shorter side follows from its window.
pub spec fn has_length(preview: Preview, length: Int) -> Bool {
  real = preview.window.frame
  preview.frame.width == side_at(real.width, long_side_of(real), length)
    and preview.frame.height == side_at(real.height, long_side_of(real), length)
    and long_side_of(preview.frame) == length
}

// Whether `now` has grown evenly around `was`, with an odd pixel to the right or the bottom.
pub spec fn is_centered_on(now: Rect, was: Rect) -> Bool {
  was.x - now.x == (now.width - was.width) / 2 and was.y - now.y == (now.height - was.height) / 2
}

// Whether growing by that many pixels would keep it within life size, and half of them on each side
// would keep it within the gap and the area.
pub spec fn has_room_to_grow(preview: Preview, pixels: Int, area: Rect, gap: Int) -> Bool {
  (bounds, half) = (preview.bounds, (pixels + 1) / 2)
  long_side_of(preview.frame) + pixels <= long_side_of(preview.window.frame)
    and half <= gap
    and area.x + half <= bounds.x
    and area.y + half <= bounds.y
    and bounds.x + bounds.width + half <= area.x + area.width
    and bounds.y + bounds.height + half <= area.y + area.height
}

// Whether `now` is the same window's preview, and covers `was`. Its caption has the same size, and
// is as far below it.
pub spec fn is_enlargement(now: Preview, was: Preview) -> Bool {
  now.window == was.window
    and now.row == was.row
    and is_inside(was.frame, now.frame)
    and now.caption.width == was.caption.width
    and now.caption.height == was.caption.height
    and now.caption.y - now.frame.y - now.frame.height
      == was.caption.y - was.frame.y - was.frame.height
}

// Whether the caption is where it was from side to side, or else has moved as little as brings it
// within half a pixel of the frame's center.
pub spec fn is_caption_steady(now: Preview, was: Preview) -> Bool {
  off_center = 2 * (now.caption.x - now.frame.x) + now.caption.width - now.frame.width

  // It's not steady if it could have stopped a pixel sooner.
  moved = now.caption.x - was.caption.x
  -1 <= off_center <= 1
    and (moved <= 0 or off_center - 2 < -1)
    and (moved >= 0 or off_center + 2 > 1)
}

// Whether no pixel is in both.
spec fn are_apart(a: Rect, b: Rect) -> Bool {
  min(a.x + a.width, b.x + b.width) <= max(a.x, b.x)
    or min(a.y + a.height, b.y + b.height) <= max(a.y, b.y)
}

spec fn is_clear_of(preview: Preview, obstacle: Rect) -> Bool {
  are_apart(preview.frame, obstacle) and are_apart(preview.caption, obstacle)
}

// Whether this could be drawn in place of the preview at `at`: it and its caption overlap none of
// the others or theirs, and it keeps its place in the row.
pub spec fn fits_among(now: Preview, previews: [Preview], at: Int) -> Bool {
  every i, other in previews {
    if i != at {
      is_clear_of(now, other.frame)
        and is_clear_of(now, other.caption)
        and if other.row == now.row {
          if i < at {
            is_left_of(other.frame, now.frame, 0)
          } else {
            is_left_of(now.frame, other.frame, 0)
          }
        }
    }
  }
}

// Whether `now` could be drawn a pixel after `was`, in place of the preview at `at`.
pub spec fn can_come_next(
  now: Preview,
  was: Preview,
  previews: [Preview],
  at: Int,
  area: Rect,
) -> Bool {
  has_length(now, long_side_of(was.frame) + 1)
    and is_enlargement(now, was)
    and is_caption_steady(now, was)
    and is_inside(now.frame, area)
    and is_inside(now.caption, area)
    and fits_among(now, previews, at)
}

// Whether no preview could. None is larger than life, so that's also true at life size.
pub spec fn is_hemmed_in(preview: Preview, previews: [Preview], at: Int, area: Rect) -> Bool {
  every longer: Preview { not can_come_next(longer, preview, previews, at, area) }
}

// The rules alone would allow specks in a corner. These tests are about filling the screen and
// staying near home.
import overview { Extent, Options, Rect, Window, arrange }
import random
import ./helpers { center_x, center_y, desktop, ids_by_row, numbered, screen }

test "tiled windows keep their grid" {
  (columns, rows) = (each(1..7), each(1..7))
  (width, height) = (1920 / columns, 1080 / rows)
  frames = List.filled_by(
    columns * rows,
    at => Rect(at % columns * width, at / columns * height, width, height),
  )
  expect ids_by_row(arrange(numbered(frames), screen))
    == List.filled_by(rows, row => List.filled_by(columns, column => row * columns + column))
}

test "maximized windows are shared evenly between the rows" {
  (count, expected) = each((2, "2"), (4, "2 2"), (6, "3 3"), (7, "2 3 2"), (9, "3 3 3"))
  layout = arrange(numbered(List.filled(count, screen)), screen)
  expect ids_by_row(layout).map(row => "{row.size}").join(" ") == expected
}

test "small windows that are already in separate rows don't move" {
  frames = List.filled_by(each(1..12), at => Rect(1500 - 7 * at, 10 + 95 * at, 120, 60))
  expect arrange(numbered(frames), screen).previews.map(preview => preview.frame) == frames
}

test "points that are already in separate rows don't move" {
  frames = [Rect(100, 100, 0, 0), Rect(100, 500, 0, 0), Rect(100, 900, 0, 0)]
  expect arrange(numbered(frames), screen).previews.map(preview => preview.frame) == frames
}

test "level lines that are already in a grid don't move" {
  frames = List.filled_by(100, at => Rect(100 + at % 10 * 150, 50 + at / 10 * 100, 40, 0))
  expect arrange(numbered(frames), screen).previews.map(preview => preview.frame) == frames
}

type Few = Int where 1 <= it <= 12

test "windows that are already apart, in centered rows, don't move" (
  seed: u32,
  row_count: Few,
  most_per_row: Few,
) {
  (max_width, max_half_height) = (each(0, 1, 200), each(0, 1, 100))
  var rng = random.new(seed), windows = List<Window>(), top = 0
  options = Options { gap: 1 + rng.below(30) }
  for _ in 0..row_count {
    half_heights = List.filled_by(1 + rng.below(most_per_row), _ => rng.below(max_half_height + 1))
    middle = top + rng.below(200) + (half_heights.max() else panic("no row is empty"))
    footer = 20 * rng.below(2)
    var left = 0
    for half in half_heights {
      frame = Rect(left + rng.below(200), middle - half, rng.below(max_width + 1), 2 * half)
      windows.push(Window { id: windows.size, frame, caption: Extent(frame.width, footer) })
      left = frame.right() + options.gap
      top = max(top, frame.bottom() + options.caption_gap + footer + options.gap)
    }
  }

  expect arrange(windows, Rect(0, 0, 6000, 6000), options).previews.map(preview => preview.frame)
    == windows.map(window => window.frame)
}

test "a tiny window among large ones can still be recognized" {
  windows = numbered(List.filled(11, screen) + [Rect(900, 500, 240, 120)])
  expect arrange(windows, screen).preview(11)?.frame.width == 160
}

test "on average, previews and captions cover half of the screen, and stay near their windows" {
  count = each(5, 10, 20)
  var covered = 0, distance = 0.0
  for seed in 0..50 {
    for preview in arrange(desktop(u32(seed), count), screen).previews {
      (frame, real) = (preview.frame, preview.window.frame)
      covered += frame.width * frame.height + preview.caption.width * preview.caption.height
      distance += (center_x(frame) - center_x(real)).hypot(center_y(frame) - center_y(real))
    }
  }

  expect covered / 50 > 1920 * 1080 / 2
  expect distance / F64(50 * count) < 400.0
}

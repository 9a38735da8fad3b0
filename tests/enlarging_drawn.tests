// Enlarges previews in any overview, against the rules and the model.
import overview { Extent, Growth, Layout, Options, Preview, Rect, Window, arrange }
import random
import ./enlarging_model {
  around, best_frame, caption_under, contains, is_clear, is_stopped, keeps_order, obstacles,
  off_center, picture,
}
import ./helpers { draw_small_area, draw_small_options, enlarged, high, low, overlap, renumbered }

// Checks it by what a caller would draw, and returns it. It has to cover `smaller`.
fn expect_enlarged(layout: Layout, was: Preview, pixels: Int, smaller: Preview) -> Preview {
  now = enlarged(layout, was.window.id, pixels)
  Preview { window, row, frame, caption, bounds } = now
  expect window == was.window and row == was.row
  if pixels == 0 { expect now == was }
  expect contains(frame, was.frame) and contains(frame, smaller.frame)

  long_side = frame.extent().long_side()
  expect long_side - was.frame.extent().long_side() <= pixels
  expect long_side <= window.frame.extent().long_side()
  expect frame.extent() == picture(window, long_side)

  expect caption.extent() == was.caption.extent() and off_center(frame, caption) <= 1
  expect caption.y - frame.bottom() == was.caption.y - was.frame.bottom()
  expect bounds == around(frame, caption) and contains(layout.area, bounds)
  expect not obstacles(layout, was).any(other => overlap(frame, other) or overlap(caption, other))
  expect keeps_order(layout, was, frame)
  now
}

// Sizes are small, so that the model can try every pixel, and edges often line up.
fn draw_overview(seed: u32) -> Layout {
  var rng = random.new(seed)
  area = draw_small_area(edit rng)
  options = draw_small_options(edit rng)
  var layout = arrange([], area, options)
  for _ in 0..1 + rng.below(30) {
    window = Window {
      id: rng.below(12),
      frame: Rect(rng.below(150), rng.below(100), rng.below(120), rng.below(120)),
      caption: if rng.below(2) == 0 { Extent(rng.below(40), rng.below(6)) } else { Extent(0, 0) },
    }

    layout = if rng.below(4) == 0 {
      layout.without(window.id)
    } else if layout.preview(window.id) is none {
      layout.with_opened(window).layout catch _ { layout }
    } else {
      layout.with_changed(window).layout catch _ { layout }
    }
  }

  layout
}

test "it's as large and as centered as it can be, until something diagonal is in its way" (
  seed: u32,
) {
  layout = draw_overview(seed)
  for was in layout.previews {
    var expected = was.frame, swept = was.caption, last = was
    for pixels in 0..=16 {
      long_side = was.frame.extent().long_side() + pixels
      best = best_frame(layout, was, long_side, false)

      // This model keeps it off all that it has swept past, but it may have slid clear of that.
      if best is none and not is_stopped(layout, was, last) { break }
      expected = best else expected
      if not is_clear(layout, was, expected, true) { break }

      // An odd pixel can nudge the caption over something, which is then in its way down.
      swept = around(swept, caption_under(expected, was))
      if not was.caption.is_empty() and obstacles(layout, was).any(other => overlap(swept, other)) {
        break
      }

      now = enlarged(layout, was.window.id, pixels)
      expect now.frame == expected and now.caption == caption_under(expected, last)
      last = now
    }
  }
}

test "it keeps the rules at every size, and covers each smaller one" (seed: u32) {
  layout = draw_overview(seed)
  for was in layout.previews {
    var last = was
    for pixels in 0..=120 { last = expect_enlarged(layout, was, pixels, last) }
  }
}

test "from one pixel to the next, a caption only moves as far as it must" (seed: u32) {
  layout = draw_overview(seed)
  for was in layout.previews {
    var last = was
    for pixels in 1..=120 {
      now = enlarged(layout, was.window.id, pixels)
      expect now.caption == caption_under(now.frame, last)
      last = now
    }
  }
}

test "it only has fewer pixels than were asked for at life size, or when it's hemmed in" (
  seed: u32,
) {
  layout = draw_overview(seed)
  for was in layout.previews {
    for pixels in 0..=120 {
      now = enlarged(layout, was.window.id, pixels)
      long_side = now.frame.extent().long_side()
      expect long_side == was.frame.extent().long_side() + pixels or is_stopped(layout, was, now)
    }
  }
}

test "any input keeps the rules" (
  windows: [Window],
  area: Rect,
  options: Options,
  a: Growth,
  b: Growth,
) {
  distinct = renumbered(windows)
  layout = arrange(distinct, area, options) catch _ { return }
  for was in layout.previews {
    _ = expect_enlarged(layout, was, max(a, b), expect_enlarged(layout, was, min(a, b), was))
  }
}

test "the largest coordinates don't overflow" {
  frames = [
    Rect(low, low, high, high),
    Rect(0, 0, high, high / 3),
    Rect(0, 0, 1, high),
    Rect(high, high, 0, 0),
  ]
  caption = Extent(each(0, high / 2), each(0, high / 8))
  windows = List.filled_by(frames.size, id => Window { id, frame: frames[id], caption })
  corner = each(low, 0)
  layout = arrange(windows, Rect(corner, corner, high, high)).without(each(0..4))
  for was in layout.previews {
    var last = was
    for pixels in [0, 1, high / 4, high, Int.max_value()] {
      last = expect_enlarged(layout, was, pixels, last)
    }
  }
}

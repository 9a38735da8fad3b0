// Enlarges previews in any overview, against the rules and a model that tries every position.
import overview { Extent, Growth, Layout, Options, Preview, Rect, Window, arrange }
import random
import ./helpers { draw_small_area, draw_small_options, high, low, overlap, renumbered }
import ./model { scaled }

fn contains(outer: Rect, inner: Rect) -> Bool {
  outer.x <= inner.x
    and inner.right() <= outer.right()
    and outer.y <= inner.y
    and inner.bottom() <= outer.bottom()
}

fn around(a: Rect, b: Rect) -> Rect {
  (x, y) = (min(a.x, b.x), min(a.y, b.y))
  Rect(x, y, max(a.right(), b.right()) - x, max(a.bottom(), b.bottom()) - y)
}

fn off_center(a: Rect, b: Rect) -> Int { (2 * (a.x - b.x) + a.width - b.width).abs() }

fn picture(window: Window, long_side: Int) -> Extent {
  real = window.frame.extent()
  Extent(
    scaled(real.width, long_side, real.long_side()),
    scaled(real.height, long_side, real.long_side()),
  )
}

fn obstacles(layout: Layout, was: Preview) -> List<Rect> {
  others = layout.previews.filter(other => other.window.id != was.window.id)
  others.map(other => other.frame) + others.map(other => other.caption)
}

fn keeps_order(layout: Layout, was: Preview, frame: Rect) -> Bool {
  at = layout.previews.find(was) else panic("it's open")
  layout.previews[..at].all(other => other.row != was.row or other.frame.right() <= frame.x)
    and layout.previews[at + 1..].all(
      other => other.row != was.row or frame.right() <= other.frame.x
    )
}

// Checks it by what a caller would draw, and returns it. It has to cover `smaller`.
fn expect_enlarged(layout: Layout, was: Preview, pixels: Int, smaller: Preview) -> Preview {
  now = layout.enlarged(was.window.id, pixels) else panic("it's open")
  Preview { window, row, frame, caption, bounds } = now
  expect window == was.window and row == was.row
  if pixels == 0 { expect now == was }
  expect contains(frame, was.frame) and contains(frame, smaller.frame)

  long_side = frame.extent().long_side()
  expect long_side - was.frame.extent().long_side() <= pixels
  expect long_side <= window.frame.extent().long_side()
  expect frame.extent() == picture(window, long_side)

  expect caption.extent() == was.caption.extent() and off_center(frame, caption) <= 1
  expect caption.y - frame.bottom() == was.caption.y - was.frame.bottom()
  expect bounds == around(frame, caption) and contains(layout.area, bounds)
  expect not obstacles(layout, was).any(other => overlap(frame, other) or overlap(caption, other))
  expect keeps_order(layout, was, frame)
  now
}

// The caption moves as little as will center it.
fn caption_under(frame: Rect, was: Preview) -> Rect {
  var caption = was.caption
  caption.y += frame.bottom() - was.frame.bottom()
  while off_center(frame, caption) > 1 {
    caption.x += (2 * (frame.x - caption.x) + frame.width - caption.width).sign()
  }

  caption
}

fn is_diagonal(a: Rect, b: Rect) -> Bool {
  (a.right() <= b.x or b.right() <= a.x) and (a.bottom() <= b.y or b.bottom() <= a.y)
}

// Whether going from `was` to `now` runs into the obstacle, even if `now` has no width or height.
fn runs_into(was: Rect, now: Rect, obstacle: Rect) -> Bool {
  swept = around(was, now)
  obstacle.width > 0
    and obstacle.height > 0
    and swept.x < obstacle.right()
    and obstacle.x < swept.right()
    and swept.y < obstacle.bottom()
    and obstacle.y < swept.bottom()
}

fn is_clear(layout: Layout, was: Preview, frame: Rect, minds_diagonals: Bool) -> Bool {
  caption = caption_under(frame, was)
  moves: List<(Rect, Rect)> = if caption.width > 0 and caption.height > 0 {
    [(was.frame, frame), (was.caption, caption)]
  } else {
    [(was.frame, frame)]
  }

  contains(layout.area, around(frame, caption))
    and keeps_order(layout, was, frame)
    and not obstacles(layout, was).any(obstacle => moves.any(((from, to)) => {
      runs_into(from, to, obstacle) and (minds_diagonals or not is_diagonal(from, obstacle))
    }))
}

// The clear frame with this long side that's nearest to centered, if there's one.
fn best_frame(layout: Layout, was: Preview, long_side: Int, minds_diagonals: Bool) -> Rect? {
  if long_side > was.window.frame.extent().long_side() { return none }
  Extent { width, height } = picture(was.window, long_side)
  (wider, taller) = (width - was.frame.width, height - was.frame.height)
  var frames = List<Rect>()
  for left in 0..=wider {
    for up in 0..=taller {
      frames.push(Rect(was.frame.x - left, was.frame.y - up, width, height))
    }
  }

  frames.sort_by(frame => {
    (was.frame.x - frame.x - wider / 2).abs() + (was.frame.y - frame.y - taller / 2).abs()
  })

  try frames.first_where(frame => is_clear(layout, was, frame, minds_diagonals))
}

// Whether no preview a pixel longer could cover `now` and keep the rules.
fn is_stopped(layout: Layout, was: Preview, now: Preview) -> Bool {
  if now.frame.extent() == now.window.frame.extent() { return true }
  Extent { width, height } = picture(now.window, now.frame.extent().long_side() + 1)
  for x in now.frame.right() - width..=now.frame.x {
    for y in now.frame.bottom() - height..=now.frame.y {
      frame = Rect(x, y, width, height)
      caption = caption_under(frame, now)
      if contains(layout.area, around(frame, caption))
          and keeps_order(layout, was, frame)
          and not obstacles(layout, was)
            .any(other => overlap(frame, other) or overlap(caption, other)) {
        return false
      }
    }
  }

  true
}

// Sizes are small, so that the model can try every pixel, and edges often line up.
fn draw_overview(seed: u32) -> Layout {
  var rng = random.new(seed)
  area = draw_small_area(edit rng)
  options = draw_small_options(edit rng)
  var layout = arrange([], area, options)
  for _ in 0..1 + rng.below(30) {
    window = Window {
      id: rng.below(12),
      frame: Rect(rng.below(150), rng.below(100), rng.below(120), rng.below(120)),
      caption: if rng.below(2) == 0 { Extent(rng.below(40), rng.below(6)) } else { Extent(0, 0) },
    }

    layout = if rng.below(4) == 0 {
      layout.without(window.id)
    } else if layout.preview(window.id) is none {
      layout.with_opened(window).layout catch _ { layout }
    } else {
      layout.with_changed(window).layout catch _ { layout }
    }
  }

  layout
}

test "it's as large and as centered as it can be, until something diagonal is in its way" (
  seed: u32,
) {
  layout = draw_overview(seed)
  for was in layout.previews {
    var expected = was.frame, swept = was.caption, last = was
    for pixels in 0..=16 {
      long_side = was.frame.extent().long_side() + pixels
      best = best_frame(layout, was, long_side, false)

      // This model keeps it off all that it has swept past, but it may have slid clear of that.
      if best is none and not is_stopped(layout, was, last) { break }
      expected = best else expected
      if not is_clear(layout, was, expected, true) { break }

      // An odd pixel can nudge the caption over something, which is then in its way down.
      swept = around(swept, caption_under(expected, was))
      if not was.caption.is_empty() and obstacles(layout, was).any(other => overlap(swept, other)) {
        break
      }

      now = layout.enlarged(was.window.id, pixels) else panic("it's open")
      expect now.frame == expected and now.caption == caption_under(expected, last)
      last = now
    }
  }
}

test "it keeps the rules at every size, and covers each smaller one" (seed: u32) {
  layout = draw_overview(seed)
  for was in layout.previews {
    var last = was
    for pixels in 0..=120 { last = expect_enlarged(layout, was, pixels, last) }
  }
}

test "from one pixel to the next, a caption only moves as far as it must" (seed: u32) {
  layout = draw_overview(seed)
  for was in layout.previews {
    var last = was
    for pixels in 1..=120 {
      now = layout.enlarged(was.window.id, pixels) else panic("it's open")
      expect now.caption == caption_under(now.frame, last)
      last = now
    }
  }
}

test "it only has fewer pixels than were asked for at life size, or when it's hemmed in" (
  seed: u32,
) {
  layout = draw_overview(seed)
  for was in layout.previews {
    for pixels in 0..=120 {
      now = layout.enlarged(was.window.id, pixels) else panic("it's open")
      long_side = now.frame.extent().long_side()
      expect long_side == was.frame.extent().long_side() + pixels or is_stopped(layout, was, now)
    }
  }
}

test "any input keeps the rules" (
  windows: [Window],
  area: Rect,
  options: Options,
  a: Growth,
  b: Growth,
) {
  distinct = renumbered(windows)
  layout = arrange(distinct, area, options) catch _ { return }
  for was in layout.previews {
    _ = expect_enlarged(layout, was, max(a, b), expect_enlarged(layout, was, min(a, b), was))
  }
}

test "the largest coordinates don't overflow" {
  frames = [
    Rect(low, low, high, high),
    Rect(0, 0, high, high / 3),
    Rect(0, 0, 1, high),
    Rect(high, high, 0, 0),
  ]
  caption = Extent(each(0, high / 2), each(0, high / 8))
  windows = List.filled_by(frames.size, id => Window { id, frame: frames[id], caption })
  corner = each(low, 0)
  layout = arrange(windows, Rect(corner, corner, high, high)).without(each(0..4))
  for was in layout.previews {
    var last = was
    for pixels in [0, 1, high / 4, high, Int.max_value()] {
      last = expect_enlarged(layout, was, pixels, last)
    }
  }
}

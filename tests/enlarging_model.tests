// A slow, plain account of enlarging a preview, which tries every position. It shares no code with
// the package.
import overview { Extent, Layout, Preview, Rect, Window }
import ./helpers { overlap }
import ./model { scaled }

pub fn contains(outer: Rect, inner: Rect) -> Bool {
  outer.x <= inner.x
    and inner.right() <= outer.right()
    and outer.y <= inner.y
    and inner.bottom() <= outer.bottom()
}

pub fn around(a: Rect, b: Rect) -> Rect {
  (x, y) = (min(a.x, b.x), min(a.y, b.y))
  Rect(x, y, max(a.right(), b.right()) - x, max(a.bottom(), b.bottom()) - y)
}

pub fn off_center(a: Rect, b: Rect) -> Int { (2 * (a.x - b.x) + a.width - b.width).abs() }

pub fn picture(window: Window, long_side: Int) -> Extent {
  real = window.frame.extent()
  Extent(
    scaled(real.width, long_side, real.long_side()),
    scaled(real.height, long_side, real.long_side()),
  )
}

pub fn obstacles(layout: Layout, was: Preview) -> List<Rect> {
  others = layout.previews.filter(other => other.window.id != was.window.id)
  others.map(other => other.frame) + others.map(other => other.caption)
}

pub fn keeps_order(layout: Layout, was: Preview, frame: Rect) -> Bool {
  at = layout.previews.find(was) else panic("it's open")
  layout.previews[..at].all(other => other.row != was.row or other.frame.right() <= frame.x)
    and layout.previews[at + 1..].all(
      other => other.row != was.row or frame.right() <= other.frame.x
    )
}

// The caption moves as little as will center it.
pub fn caption_under(frame: Rect, was: Preview) -> Rect {
  var caption = was.caption
  caption.y += frame.bottom() - was.frame.bottom()
  while off_center(frame, caption) > 1 {
    caption.x += (2 * (frame.x - caption.x) + frame.width - caption.width).sign()
  }

  caption
}

fn is_diagonal(a: Rect, b: Rect) -> Bool {
  (a.right() <= b.x or b.right() <= a.x) and (a.bottom() <= b.y or b.bottom() <= a.y)
}

// Whether going from `was` to `now` runs into the obstacle, even if `now` has no width or height.
fn runs_into(was: Rect, now: Rect, obstacle: Rect) -> Bool {
  swept = around(was, now)
  obstacle.width > 0
    and obstacle.height > 0
    and swept.x < obstacle.right()
    and obstacle.x < swept.right()
    and swept.y < obstacle.bottom()
    and obstacle.y < swept.bottom()
}

pub fn is_clear(layout: Layout, was: Preview, frame: Rect, minds_diagonals: Bool) -> Bool {
  caption = caption_under(frame, was)
  moves: List<(Rect, Rect)> = if caption.width > 0 and caption.height > 0 {
    [(was.frame, frame), (was.caption, caption)]
  } else {
    [(was.frame, frame)]
  }

  contains(layout.area, around(frame, caption))
    and keeps_order(layout, was, frame)
    and not obstacles(layout, was).any(obstacle => moves.any(((from, to)) => {
      runs_into(from, to, obstacle) and (minds_diagonals or not is_diagonal(from, obstacle))
    }))
}

// The clear frame with this long side that's nearest to centered, if there's one.
pub fn best_frame(layout: Layout, was: Preview, long_side: Int, minds_diagonals: Bool) -> Rect? {
  if long_side > was.window.frame.extent().long_side() { return none }
  Extent { width, height } = picture(was.window, long_side)
  (wider, taller) = (width - was.frame.width, height - was.frame.height)
  var frames = List<Rect>()
  for left in 0..=wider {
    for up in 0..=taller {
      frames.push(Rect(was.frame.x - left, was.frame.y - up, width, height))
    }
  }

  frames.sort_by(frame => {
    (was.frame.x - frame.x - wider / 2).abs() + (was.frame.y - frame.y - taller / 2).abs()
  })

  try frames.first_where(frame => is_clear(layout, was, frame, minds_diagonals))
}

// Whether no preview a pixel longer could cover `now` and keep the rules.
pub fn is_stopped(layout: Layout, was: Preview, now: Preview) -> Bool {
  if now.frame.extent() == now.window.frame.extent() { return true }
  Extent { width, height } = picture(now.window, now.frame.extent().long_side() + 1)
  for x in now.frame.right() - width..=now.frame.x {
    for y in now.frame.bottom() - height..=now.frame.y {
      frame = Rect(x, y, width, height)
      caption = caption_under(frame, now)
      if contains(layout.area, around(frame, caption))
          and keeps_order(layout, was, frame)
          and not obstacles(layout, was)
            .any(other => overlap(frame, other) or overlap(caption, other)) {
        return false
      }
    }
  }

  true
}

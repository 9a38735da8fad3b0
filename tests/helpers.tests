import overview { Extent, Layout, Options, Preview, Rect, Update, Window, arrange }
import random

pub const screen = Rect(0, 0, 1920, 1080)
pub const inside_margins = Rect(40, 40, 1840, 1000)

pub const small_screen = Rect(0, 0, 1000, 600)
pub const gap_of_20 = Options { gap: 20 }

// Each of these has a corner of the small screen, so its preview is exactly on it.
pub const corner_windows = numbered([
  Rect(0, 0, 300, 200),
  Rect(700, 0, 300, 200),
  Rect(0, 400, 300, 200),
  Rect(700, 400, 300, 200),
])

// The limits of 32 bits.
pub const low = -2_147_483_648
pub const high = 2_147_483_647

pub type Count = Int where 1 <= it <= 40

// Each window's id is its position in `frames`.
pub fn numbered(frames: [Rect]) -> List<Window> {
  List.filled_by(frames.size, id => Window { id, frame: frames[id] })
}

// The same windows, each with its position as its id.
pub fn renumbered(windows: [Window]) -> List<Window> {
  List.filled_by(windows.size, id => Window { ..windows[id], id })
}

// Ids count from 1. If there's a group size, that many windows at a time form a group.
pub fn captioned(
  frames: [Rect],
  group_size: Int? = none,
  caption: Extent = Extent(150, 20),
) -> List<Window> {
  List.filled_by(frames.size, at => {
    Window { id: at + 1, frame: frames[at], caption, group: group_size.map(size => at / size) }
  })
}

// An untidy desktop, where some windows are maximized, some are tiny and some hang off the screen.
pub fn desktop(seed: u32, count: Size) -> List<Window> {
  var rng = random.new(seed), windows = List<Window>()
  for id in 0..count {
    (x, y) = (rng.below(1700) - 100, rng.below(900) - 50)
    frame = match rng.below(8) {
      0 => screen
      1 => Rect(x, y, 1 + rng.below(200), 1 + rng.below(200))
      else => Rect(x, y, 300 + rng.below(900), 200 + rng.below(600))
    }

    windows.push(Window { id, frame, caption: Extent(rng.below(200), 16 * rng.below(3)) })
  }

  windows
}

// The same desktop, with about two thirds of its windows in groups.
pub fn grouped_desktop(seed: u32, count: Size) -> List<Window> {
  group_count = 1 + Int(seed % 7)
  desktop(seed, count).map(window => Window {
    ..window,
    group: if window.id % 3 == 2 { none } else { window.id % group_count },
  })
}

// These are small, so that a model can try every pixel.
pub fn draw_small_area(edit rng: random.Rng) -> Rect {
  Rect(rng.below(20) - 10, rng.below(20) - 10, 60 + rng.below(90), 30 + rng.below(70))
}

pub fn draw_small_options(edit rng: random.Rng) -> Options {
  Options {
    gap: rng.below(6),
    caption_gap: rng.below(3),
    recognizable_size: rng.below(30),
    trim_captions_to: if rng.below(3) == 0 { rng.below(40) } else { none },
  }
}

pub fn arranged(windows: [Window]) -> Layout { arrange(windows, small_screen, gap_of_20) }

// Squares of 100 pixels, 10 apart, in a grid that they fill with their captions.
pub fn grid(columns: Size, rows: Size, caption: Extent = Extent(0, 0)) -> Layout {
  frame = Rect(0, 0, 1000, 1000)
  windows = List.filled_by(columns * rows, id => Window { id, frame, caption })
  (width, height) = (max(100, caption.width) + 10, 110 + caption.height)
  area = Rect(0, 0, width * columns - 10, height * rows - 10)
  arrange(windows, area, Options { gap: 10, caption_gap: 0 })
}

pub fn longest_side(layout: Layout) -> Int {
  layout.previews.map(preview => max(preview.frame.width, preview.frame.height)).max() else 0
}

pub fn ids_by_row(layout: Layout) -> List<List<Int>> {
  layout.previews.chunks_by(preview => preview.row).map(row => row.map(each => each.window.id))
}

// The previews' frames, in the order of their ids.
pub fn frames_by_id(layout: Layout) -> List<Rect> {
  layout.previews.sorted_by(preview => preview.window.id).map(preview => preview.frame)
}

pub fn enlarged(layout: Layout, id: Int, pixels: Int) -> Preview {
  layout.enlarged(id, pixels) else panic("it's open")
}

pub fn not_afresh(update: Update) -> Layout {
  expect not update.is_afresh
  update.layout
}

pub fn overlap(a: Rect, b: Rect) -> Bool {
  max(a.x, b.x) < min(a.right(), b.right()) and max(a.y, b.y) < min(a.bottom(), b.bottom())
}

pub fn center_x(rect: Rect) -> F64 { F64(rect.x) + F64(rect.width) / 2.0 }
pub fn center_y(rect: Rect) -> F64 { F64(rect.y) + F64(rect.height) / 2.0 }

// Checks a layout against the spec's words, by what a caller would draw.
pub fn expect_rules(layout: Layout, windows: [Window], area: Rect, options: Options = Options {}) {
  expect layout.previews.size == windows.size
  var drawn = List<Rect>()
  for window in windows {
    preview = layout.preview(window.id) else panic("a window has no preview")
    (frame, real) = (preview.frame, window.frame)
    expect frame.width <= real.width and frame.height <= real.height
    skew = (frame.width * real.height - frame.height * real.width).abs()
    expect skew < max(1, max(real.width, real.height))

    limit = max(options.trim_captions_to else window.caption.width, frame.width)
    expect preview.caption.extent()
      == Extent(min(window.caption.width, limit), window.caption.height)
    caption = preview.caption
    left = min(frame.x, caption.x)
    right = max(frame.right(), caption.right())
    expect preview.bounds == Rect(left, frame.y, right - left, caption.bottom() - frame.y)
    expect caption.y - frame.bottom() == if caption.height == 0 { 0 } else { options.caption_gap }
    drawn.extend([frame, preview.caption])
  }

  for at, rect in drawn {
    expect area.x <= rect.x and rect.right() <= area.right()
    expect area.y <= rect.y and rect.bottom() <= area.bottom()
    expect not drawn[..at].any(other => overlap(rect, other))
  }

  for number, row in layout.previews.chunks_by(preview => preview.row) {
    expect row[0].row == number
    for at in 1..row.size {
      expect row[at - 1].frame.right() <= row[at].frame.x
      expect center_x(row[at - 1].window.frame) <= center_x(row[at].window.frame)
    }
  }
}

// How far the previews' centers move in all, apart from a newcomer's.
pub fn travel(before: Layout, after: Layout) -> F64 {
  var total = 0.0
  for now in after.previews {
    was = before.preview(now.window.id)?.frame else continue
    total += (center_x(now.frame) - center_x(was)).hypot(center_y(now.frame) - center_y(was))
  }

  total
}

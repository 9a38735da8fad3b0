// A slow, plain account of opening and changing a window. It shares no code with the package.
import overview { Extent, Layout, Options, Rect, Window }
import ./helpers { longest_side }
import ./model { are_grouped, life_size, scaled }

// Windows shrink by `shown` over `real`, and small ones stop at `stop`.
pub data Scale { shown: Int, real: Int, stop: Int }

pub fn scale_of_new(layout: Layout, options: Options) -> Scale {
  (shown, real) = (longest_side(layout), life_size(layout.previews.map(preview => preview.window)))
  if shown == real {
    return Scale { shown: 1, real: 1, stop: options.recognizable_size }
  }

  Scale { shown, real, stop: min(shown, options.recognizable_size) }
}

pub fn Scale.long_side(self, real: Int) -> Int {
  min(real, max(real * @shown / @real, max(1, @stop)))
}

pub fn Scale.picture(self, window: Window) -> Extent {
  Rect { width, height, .. } = window.frame
  real = max(width, height)
  Extent(scaled(width, @long_side(real), real), scaled(height, @long_side(real), real))
}

// The room for a preview and its caption.
fn Scale.room(self, window: Window, options: Options) -> Extent {
  (picture, caption) = (@picture(window), window.caption)
  footer = if caption.height == 0 { 0 } else { options.caption_gap + caption.height }
  caption_width = min(caption.width, options.trim_captions_to else caption.width)
  Extent(max(picture.width, caption_width), picture.height + footer)
}

// The scale itself, and then each lower one, by a pixel of the longest preview at a time.
pub fn Scale.and_lower(self, windows: [Window]) -> List<Scale> {
  real = max(1, life_size(windows))
  var scales: List<Scale> = [self]
  for shown in reverse 1..@long_side(real) + 1 {
    factor = if shown * @real <= @shown * real { (shown, real) } else { (@shown, @real) }
    scales.push(Scale { shown: factor.0, real: factor.1, stop: min(@stop, shown) })
  }

  scales
}

// The rows that a spot gives, with the window at `rows[row][column]`.
pub data Spot { rows: List<List<Window>>, row: Size, column: Size }

fn center(window: Window) -> Int { 2 * window.frame.x + window.frame.width }

// Where a window may go, as a newcomer or as a change of the one with its id.
pub fn spots(layout: Layout, window: Window) -> List<Spot> {
  rows = layout.previews.chunks_by(each => each.row).map(row => row.map(each => each.window))
  var found = List<Spot>()
  for row, members in rows {
    var changed = copy rows
    if members.find_where(other => other.id == window.id) is some(at) {
      changed[row][at] = window
    } else {
      changed[row].push(window)
    }

    // The sort is stable, which settles the ties.
    changed[row].sort_by(each => center(each))
    column = changed[row].find(window) else panic("it's there")
    spot = Spot { rows: changed, row, column }
    if members.any(other => other.id == window.id) { return [spot] }
    found.push(spot)
  }

  for row in 0..=rows.size {
    var changed = copy rows
    changed.insert(row, [window])
    found.push(Spot { rows: changed, row, column: 0 })
  }

  found
}

pub fn Spot.fits(self, scale: Scale, area: Rect, options: Options) -> Bool {
  rooms = @rows.map(row => row.map(window => scale.room(window, options)))
  gap = options.gap
  rooms.all(row => row.sum(room => room.width + gap) - gap <= area.width)
    and rooms.sum(row => (row.map(room => room.height).max() else 0) + gap) - gap <= area.height
}

pub fn Spot.is_with_group(self) -> Bool {
  window = @rows[@row][@column]
  @rows[@row].any(other => other.id != window.id and are_grouped(other, window))
}

// What some previews take up along one axis.
data Stretch { start: Int, end: Int, count: Int }

// How far the previews slide in all to clear `from` to `to`, or none if they'd leave the room.
fn cost_to_clear(
  before: [Stretch],
  after: [Stretch],
  from: Int,
  to: Int,
  room: Stretch,
  gap: Int,
) -> Int? {
  var cost = 0, low = from, high = to
  for each in reverse before {
    slide = max(0, each.end + gap - low)
    (cost, low) = (cost + slide * each.count, each.start - slide)
  }

  for each in after {
    slide = max(0, high + gap - each.start)
    (cost, high) = (cost + slide * each.count, each.end + slide)
  }

  if room.start <= low and high <= room.end { cost } else { none }
}

// Tries every pixel, at the scale that the layout has. Returns the least that the others can slide
// in all, and then the least squared distance from the preview's center to the target.
pub fn Spot.least_moves(
  self,
  layout: Layout,
  scale: Scale,
  options: Options,
  target: (Int, Int),
) -> (Int, Int) {
  window = @rows[@row][@column]
  (area, gap) = (layout.area, layout.gap)
  (room, picture) = (scale.room(window, options), scale.picture(window))
  rows = @rows.map(row => {
    row.filter(each => each.id != window.id).filter_map(each => layout.preview(each.id)?.bounds)
  })

  mates = rows[@row]
  beside = mates.map(each => Stretch { start: each.x, end: each.right(), count: 1 })
  var across = List<(Int, Int)>()
  for x in area.x..=area.right() {
    width = Stretch { start: area.x, end: area.right(), count: 0 }
    cost = cost_to_clear(beside[..@column], beside[@column..], x, x + room.width, width, gap)
    center_x = x + (room.width - picture.width) / 2 + picture.width / 2
    across.push((cost else continue, (center_x - target.0).pow(2)))
  }

  bands = rows.map(row => Stretch {
    start: row.map(each => each.y).min() else 0,
    end: row.map(each => each.bottom()).max() else 0,
    count: row.size,
  })

  var down = List<(Int, Int)>()
  for y in area.y..=area.bottom() {
    // Its row slides as one, until each center is within half a pixel of the window's.
    offsets = mates.map(each => 2 * y + room.height - 2 * each.y - each.height)
    near = (offsets.first() else 0) / 2
    for slide in near - 1..=near + 1 {
      if offsets.any(offset => (offset - 2 * slide).abs() > 1) { continue }
      top = if mates.is_empty() { y } else { min(y, bands[@row].start + slide) }
      bottom = max(y + room.height, if mates.is_empty() { y } else { bands[@row].end + slide })
      height = Stretch { start: area.y, end: area.bottom(), count: 0 }
      cost = cost_to_clear(bands[..@row], bands[@row + 1..], top, bottom, height, gap) else continue
      down.push((cost + mates.size * slide.abs(), (y + picture.height / 2 - target.1).pow(2)))
    }
  }

  (best_x, best_y) = (across.min() else panic("it fits"), down.min() else panic("it fits"))
  (best_x.0 + best_y.0, best_x.1 + best_y.1)
}

// Where a window's center lands along one axis, when the desktop is moved and squeezed into the
// area as little as it has to be.
fn squeezed(position: Int, desktop: [(Int, Int)], start: Int, room: Int) -> Int {
  low = desktop.map(each => each.0).min() else 0
  length = (desktop.map(each => each.1).max() else 0) - low
  if length > room { return start + (position - low) * room / length }
  position - low + low.clamp(start, start + room - length)
}

pub fn middle(rect: Rect) -> (Int, Int) { (rect.x + rect.width / 2, rect.y + rect.height / 2) }

pub fn home(window: Window, windows: [Window], area: Rect) -> (Int, Int) {
  (x, y) = middle(window.frame)
  across = windows.map(each => (Int(each.frame.x), Int(each.frame.right())))
  down = windows.map(each => (Int(each.frame.y), Int(each.frame.bottom())))
  (squeezed(x, across, area.x, area.width), squeezed(y, down, area.y, area.height))
}

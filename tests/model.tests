// A slow, plain account of how large previews can be. It shares no code with the package.
import overview { Options, Rect, Window }

// The longest side of any preview, in the rows that allow the largest. It's none if no rows fit.
pub fn best_length(windows: [Window], area: Rect, options: Options) -> Int? {
  if not rows_fit(windows, area, options, 1) { return none }

  // No preview shrinks as the longest grows, so the lengths that fit all come first.
  var fitting = min(1, life_size(windows)), too_long = life_size(windows) + 1
  while fitting + 1 < too_long {
    middle = (fitting + too_long) / 2
    if rows_fit(windows, area, options, middle) { fitting = middle } else { too_long = middle }
  }

  fitting
}

// Whether any cut of the top-to-bottom order fits, when the longest preview has this length.
fn rows_fit(windows: [Window], area: Rect, options: Options, length: Int) -> Bool {
  ordered = windows.sorted_by(window => place_in_order(window, windows))
  sizes = ordered.map(window => room_for(window, life_size(windows), length, options))

  // For each count of windows, the least height of their rows, with a gap after each row.
  var heights: List<Int> = [0]
  for end in 1..=sizes.size {
    var choices = List<Int>(), width = -options.gap, height = 0
    for start in reverse 0..end {
      width += sizes[start].0 + options.gap
      height = max(height, sizes[start].1)
      if width <= area.width { choices.push(heights[start] + height + options.gap) }
    }

    heights.push(choices.min() else return false)
  }

  heights[sizes.size] - options.gap <= area.height
}

// Windows go by their group's mean center, and then by their own. Centers are doubled.
fn place_in_order(window: Window, windows: [Window]) -> List<Int> {
  group = windows.filter(other => other.id == window.id or are_grouped(other, window))
  [
    group.sum(each => 2 * each.frame.y + each.frame.height).floor_div(group.size),
    group.sum(each => 2 * each.frame.x + each.frame.width).floor_div(group.size),
    group.map(each => each.id).min() else panic("a window is in its own group"),
    2 * window.frame.y + window.frame.height,
    2 * window.frame.x + window.frame.width,
    window.id,
  ]
}

pub fn are_grouped(a: Window, b: Window) -> Bool { a.group is not none and a.group == b.group }

pub fn life_size(windows: [Window]) -> Int {
  windows.map(window => max(window.frame.width, window.frame.height)).max() else 0
}

// The width and height of a preview together with its caption.
fn room_for(window: Window, life: Int, length: Int, options: Options) -> (Int, Int) {
  real = max(window.frame.width, window.frame.height)
  recognizable = max(1, min(options.recognizable_size, length))
  long = min(real, max(real * length / max(1, life), recognizable))
  caption = window.caption
  caption_width = min(caption.width, options.trim_captions_to else caption.width)
  footer = if caption.height == 0 { 0 } else { options.caption_gap + caption.height }
  width = scaled(window.frame.width, long, real)
  (max(width, caption_width), scaled(window.frame.height, long, real) + footer)
}

pub fn scaled(side: Int, long: Int, real: Int) -> Int {
  if side == 0 { 0 } else { max(1, (side * long + real / 2) / real) }
}

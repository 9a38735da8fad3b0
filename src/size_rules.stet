// The terms that the claims about sizes are written in. They share no code with what they judge.
import ./cut_rules { rows_fit }
import ./geometry { Rect }
import ./input { Options, Window }
import ./order_rules { is_top_to_bottom }
import ./preview { Preview }
import ./rules { is_captioned, is_laid_out }
import ./wrap { Block }

pub spec fn long_side_of(rect: Rect) -> Int { max(rect.width, rect.height) }

// The longest side of any window.
pub spec fn longest_window(windows: [Window]) -> Int {
  claim every window in windows { long_side_of(window.frame) <= result }
  claim result == 0 or any window in windows { long_side_of(window.frame) == result }

  last = windows.last() else return 0
  max(longest_window(windows[..windows.size - 1]), long_side_of(last.frame))
}

// The longest side of any preview.
pub spec fn longest_preview(previews: [Preview]) -> Int {
  claim every preview in previews { long_side_of(preview.frame) <= result }
  claim result == 0 or any preview in previews { long_side_of(preview.frame) == result }

  last = previews.last() else return 0
  max(longest_preview(previews[..previews.size - 1]), long_side_of(last.frame))
}

// A side of a window's preview, when the longer one has this length. It keeps its share to the
// nearest pixel, and doesn't vanish.
pub spec fn side_at(side: Int, real_long: Int, length: Int) -> Int {
  if side >= real_long { return length }
  if side <= 0 { 0 } else { max(1, (side * length + real_long / 2) / real_long) }
}

// The longest window has a side of `life`, and its preview has a side of `length`.
pub spec data Scale { life: Int, length: Int, options: Options }

// A window's longer side shrinks by that same factor, but stops at the recognizable size, or at
// `length` if that's less.
pub spec fn Scale.long_side(self, real: Rect) -> Int {
  claim min(1, long_side_of(real)) <= result <= long_side_of(real)

  least = max(1, min(@options.recognizable_size, @length))
  min(long_side_of(real), max(long_side_of(real) * @length / max(1, @life), least))
}

// Either side of a window's preview, at this scale.
pub spec fn Scale.side(self, side: Int, real: Rect) -> Int {
  claim 0 <= result <= @long_side(real)

  side_at(side, long_side_of(real), @long_side(real))
}

// The room for a preview and its caption. A trimmed caption is only wider than the limit where its
// preview is too.
pub spec fn Scale.block(self, window: Window) -> Block {
  Window { frame, caption, .. } = window
  caption_width = min(caption.width, @options.trim_captions_to else caption.width)
  footer = if caption.height == 0 { 0 } else { @options.caption_gap + caption.height }
  Block {
    width: max(@side(frame.width, frame), caption_width),
    height: @side(frame.height, frame) + footer,
  }
}

pub spec fn Scale.blocks(self, windows: [Window]) -> [Block] {
  windows.map(window => @block(window))
}

pub spec fn Scale.gives(self, width: Int, height: Int, real: Rect) -> Bool {
  width == @side(real.width, real) and height == @side(real.height, real)
}

pub spec fn Scale.covers(self, previews: [Preview]) -> Bool {
  every preview in previews {
    @gives(preview.frame.width, preview.frame.height, preview.window.frame)
  }
}

// Whether every preview has the size that follows from the longest one's.
pub spec fn is_to_scale(previews: [Preview], windows: [Window], options: Options) -> Bool {
  Scale { life: longest_window(windows), length: longest_preview(previews), options }.covers(
    previews
  )
}

// Whether each window has one preview, which is laid out, captioned and to that scale.
pub spec fn is_overview_of(
  previews: [Preview],
  windows: [Window],
  area: Rect,
  options: Options,
) -> Bool {
  is_permutation(previews.map(preview => preview.window), windows)
    and is_laid_out(previews, area, options.gap)
    and is_to_scale(previews, windows, options)
    and every preview in previews { is_captioned(preview, options) }
}

// Whether some cut of the top-to-bottom order into rows fits in the area, when the longest window's
// preview has this length. The best length is the greatest that does, up to life size.
pub spec fn can_fit(windows: [Window], area: Rect, options: Options, length: Int) -> Bool {
  opaque

  scale = Scale { life: max(1, longest_window(windows)), length, options }
  any ordered: List<Window> {
    is_top_to_bottom(ordered, windows) and any breaks: List<Size> {
      rows_fit(scale.blocks(ordered), breaks, area.extent(), options.gap)
    }
  }
}

// Whether the longest preview is at least four fifths of every length that can fit.
pub spec fn reaches_floor(
  previews: [Preview],
  windows: [Window],
  area: Rect,
  options: Options,
) -> Bool {
  every length in 1..longest_window(windows) + 1 {
    if can_fit(windows, area, options, length) { 5 * longest_preview(previews) >= 4 * length }
  }
}

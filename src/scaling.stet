// The scale that previews are drawn at. Arranging tries many, and an overview keeps its own as
// windows come and go.
import ./geometry { Length, Rect }
import ./input { Options, Window }
import ./preview { Preview, longest_of }
import ./size_rules { Scale, is_to_scale, long_side_of, longest_window }
import ./tile { Tile }

// The longer side of the largest window's preview. This one number sets the sizes of them all.
pub type Zoom = Length where it >= 1

// A side of `life_size` is drawn `zoom` long, whether or not any window still has such a side.
// Small windows stop shrinking at `stop`, which starts as the recognizable size, and is less once
// crowding has forced it down.
pub data Scaling { life_size: Zoom, zoom: Zoom, stop: Length }

pub spec fn Scaling.scale(self, options: Options) -> Scale {
  Scale {
    life: @life_size,
    length: @zoom,
    options: Options { ..options, recognizable_size: @stop },
  }
}

// Whether no window is drawn larger than at the other scale.
pub spec fn Scaling.is_at_most(self, other: Scaling) -> Bool {
  other.zoom >= other.life_size
    or (@zoom * other.life_size <= other.zoom * @life_size
      and min(@stop, @zoom) <= min(other.stop, other.zoom))
}

pub proof fn nothing_grows(lower: Scaling, higher: Scaling, options: Options, real: Rect) {
  spec (small, large) = (lower.scale(options), higher.scale(options))

  require lower.is_at_most(higher)

  claim small.side(real.width, real) <= large.side(real.width, real)
  claim small.side(real.height, real) <= large.side(real.height, real)

  long = long_side_of(real)
  if higher.zoom >= higher.life_size {
    prove large.long_side(real) == long
  } else {
    share_grows(long, lower.zoom, lower.life_size, higher.zoom, higher.life_size)
  }

  prove small.long_side(real) <= large.long_side(real)
}

proof fn share_grows(long: Length, a: Zoom, of_a: Zoom, b: Zoom, of_b: Zoom) {
  require a * of_b <= b * of_a
  claim long * a / of_a <= long * b / of_b

  share = long * a / of_a

  // Multiply by both divisors, swap the smaller factor for the larger, and cancel one divisor.
  prove share * of_a * of_b <= long * a * of_b
  prove long * a * of_b <= long * b * of_a
  prove share * of_b <= long * b
}

// The scale of a new overview.
pub fn Scaling.new(windows: [Window], previews: [Preview], options: Options) -> Scaling {
  claim if is_to_scale(previews, windows, options) { result.scale(options).covers(previews) }

  Scaling {
    life_size: life_size_of(windows),
    zoom: max(1, longest_of(previews)),
    stop: options.recognizable_size,
  }
}

// The zoom at which no window is shrunk.
pub fn life_size_of(windows: [Window]) -> Zoom {
  claim result == max(1, longest_window(windows))

  var life_size: Zoom = 1
  for window in windows {
    life_size = max(life_size, window.frame.extent().long_side())
  }

  life_size
}

pub fn Scaling.tile(self, window: Window, options: Options) -> Tile {
  claim result.window == window and result.is_sized(@scale(options))

  Tile(window, @long_side(window.frame.extent().long_side()), options)
}

// All windows shrink by the same factor, until a small one reaches the stop. It only shrinks
// further once the largest has come down to that size too.
pub fn Scaling.long_side(self, real: Length) -> Length {
  claim min(real, min(@stop, @zoom)) <= result <= real
  claim result >= min(real, 1)

  min(real, max(real * @zoom / @life_size, @stop.clamp(1, @zoom)))
}

// The scale at which a window that's `longest` has a preview of this length. If that preview had
// stopped at the recognizable size, the factor may already be low enough, and it never rises.
pub fn Scaling.lowered(self, longest: Zoom, length: Zoom) -> Scaling {
  claim result.is_at_most(self)

  // A short zoom is only a sign of crowding if something was shrunk to it.
  stop = min(length, if @zoom < @life_size { min(@stop, @zoom) } else { @stop })
  if length * @life_size > @zoom * longest { return Scaling { ..self, stop } }
  Scaling { life_size: longest, zoom: length, stop }
}

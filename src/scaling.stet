// An overview's scale, which it keeps as windows come and go.
import ./geometry { Length }
import ./input { Options, Window }
import ./preview { Preview }
import ./tile { Sizer, Tile, Zoom }

// A side of `life_size` is drawn `zoom` long, whether or not any window still has such a side.
// `stop` stands in for the recognizable size, and is less if crowding has forced it down.
pub data Scaling { life_size: Zoom, zoom: Zoom, stop: Length }

// The scale of a new overview.
pub fn Scaling.new(windows: [Window], previews: [Preview], options: Options) -> Scaling {
  Scaling {
    life_size: Sizer(windows, options).life_size,
    zoom: zoom_of(previews),
    stop: options.recognizable_size,
  }
}

fn zoom_of(previews: [Preview]) -> Zoom {
  var zoom: Zoom = 1
  for preview in previews { zoom = max(zoom, preview.frame.extent().long_side()) }

  zoom
}

pub fn Scaling.tile(self, window: Window, options: Options) -> Tile {
  @sizer(options).tile(window, @zoom)
}

// How long the preview is of a window that's this long.
pub fn Scaling.length_of(self, real: Zoom, options: Options) -> Zoom {
  @sizer(options).long_side(real, @zoom)
}

// The scale at which a window that's `longest` has a preview of this length. If that preview had
// stopped at the recognizable size, the factor may already be low enough, and it never rises.
pub fn Scaling.lowered(self, longest: Zoom, length: Zoom) -> Scaling {
  // A short zoom is only a sign of crowding if something was shrunk to it.
  stop = min(length, if @zoom < @life_size { min(@stop, @zoom) } else { @stop })
  if length * @life_size > @zoom * longest { return Scaling { ..self, stop } }
  Scaling { life_size: longest, zoom: length, stop }
}

fn Scaling.sizer(self, options: Options) -> Sizer {
  Sizer { life_size: @life_size, options: Options { ..options, recognizable_size: @stop } }
}

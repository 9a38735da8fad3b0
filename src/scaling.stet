// An overview's scale, which it keeps as windows come and go.
import ./geometry { Length }
import ./input { Options, Window }
import ./preview { Preview }
import ./tile { Sizer, Tile, Zoom }

// A side of `life_size` is drawn `zoom` long, whether or not any window still has such a side.
// `stop` stands in for the recognizable size, and is less if crowding has forced it down.
pub data Scaling { life_size: Zoom, zoom: Zoom, stop: Length }

// The scale of a new overview.
pub fn Scaling.new(windows: [Window], previews: [Preview], options: Options) -> Scaling {
  Scaling {
    life_size: Sizer(windows, options).life_size,
    zoom: zoom_of(previews),
    stop: options.recognizable_size,
  }
}

fn zoom_of(previews: [Preview]) -> Zoom {
  var zoom: Zoom = 1
  for preview in previews { zoom = max(zoom, preview.frame.extent().long_side()) }

  zoom
}

pub fn Scaling.tile(self, window: Window, options: Options) -> Tile {
  @sizer(options).tile(window, @zoom)
}

fn Scaling.sizer(self, options: Options) -> Sizer {
  Sizer { life_size: @life_size, options: Options { ..options, recognizable_size: @stop } }
}

import ./geometry { Rect }
import ./scaling { Scaling, Zoom }

fn sized(width: Length, height: Length, caption: Extent = Extent(0, 0)) -> Window {
  Window { id: 0, frame: Rect(0, 0, width, height), caption }
}

// The largest window is 1600 long.
fn tile(window: Window, zoom: Zoom, options: Options = Options {}) -> Tile {
  Scaling { life_size: 1600, zoom, stop: options.recognizable_size }.tile(window, options)
}

test "windows shrink by the same factor" {
  expect tile(sized(1600, 900), 400).picture == Extent(400, 225)
  expect tile(sized(600, 800), 400).picture == Extent(150, 200)
}

test "a tiny window is enlarged, but not past life size or the largest preview" {
  expect tile(sized(320, 200), 400).picture == Extent(160, 100)
  expect tile(sized(48, 32), 400).picture == Extent(48, 32)
  expect tile(sized(320, 200), 80).picture == Extent(80, 50)
}

test "a thin window stays visible, and an empty one stays empty" {
  expect tile(sized(1600, 1), 400).picture == Extent(400, 1)
  expect tile(sized(0, 1600), 400).picture == Extent(0, 400)
  expect tile(sized(0, 0), 400).picture == Extent(0, 0)
}

test "a tile has room for its caption, and no gap if there's none" {
  titled = tile(sized(1600, 900, Extent(500, 20)), 400)
  expect (titled.width, titled.height) == (500, 225 + 6 + 20)
  expect tile(sized(1600, 900), 400).height == 225
}

test "a trimmed caption can still be as wide as its preview" {
  trimming = Options { trim_captions_to: 200 }
  expect tile(sized(1600, 900, Extent(500, 20)), 400, trimming).caption == Extent(400, 20)
  expect tile(sized(320, 200, Extent(500, 20)), 400, trimming).caption == Extent(200, 20)
  expect tile(sized(320, 200, Extent(90, 20)), 400, trimming).caption == Extent(90, 20)
}

// The search for the largest zoom relies on this.
test "no tile shrinks as the zoom grows" (
  scaling: Scaling,
  options: Options,
  window: Window,
  a: Zoom,
  b: Zoom,
) {
  small = Scaling { ..scaling, zoom: min(a, b) }.tile(window, options)
  large = Scaling { ..scaling, zoom: max(a, b) }.tile(window, options)
  expect small.width <= large.width and small.height <= large.height
}

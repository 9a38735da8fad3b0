import ./geometry { Rect }

fn sized(width: Length, height: Length, caption: Extent = Extent(0, 0)) -> Window {
  Window { id: 0, frame: Rect(0, 0, width, height), caption }
}

const sizer = Sizer { life_size: 1600, options: Options {} }

test "windows shrink by the same factor" {
  expect sizer.tile(sized(1600, 900), 400).picture == Extent(400, 225)
  expect sizer.tile(sized(600, 800), 400).picture == Extent(150, 200)
}

test "a tiny window is enlarged, but not past life size or the largest preview" {
  expect sizer.tile(sized(320, 200), 400).picture == Extent(160, 100)
  expect sizer.tile(sized(48, 32), 400).picture == Extent(48, 32)
  expect sizer.tile(sized(320, 200), 80).picture == Extent(80, 50)
}

test "a thin window stays visible, and an empty one stays empty" {
  expect sizer.tile(sized(1600, 1), 400).picture == Extent(400, 1)
  expect sizer.tile(sized(0, 1600), 400).picture == Extent(0, 400)
  expect sizer.tile(sized(0, 0), 400).picture == Extent(0, 0)
}

test "a tile has room for its caption, and no gap if there's none" {
  titled = sizer.tile(sized(1600, 900, Extent(500, 20)), 400)
  expect (titled.width, titled.height) == (500, 225 + 6 + 20)
  expect sizer.tile(sized(1600, 900), 400).height == 225
}

test "a trimmed caption can still be as wide as its preview" {
  trimming = Sizer { life_size: 1600, options: Options { trim_captions_to: 200 } }
  expect trimming.tile(sized(1600, 900, Extent(500, 20)), 400).caption == Extent(400, 20)
  expect trimming.tile(sized(320, 200, Extent(500, 20)), 400).caption == Extent(200, 20)
  expect trimming.tile(sized(320, 200, Extent(90, 20)), 400).caption == Extent(90, 20)
}

// The search for the largest zoom relies on this.
test "no tile shrinks as the zoom grows" (any_sizer: Sizer, window: Window, a: Zoom, b: Zoom) {
  small = any_sizer.tile(window, min(a, b))
  large = any_sizer.tile(window, max(a, b))
  expect small.width <= large.width and small.height <= large.height
}

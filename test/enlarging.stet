// Enlarges a preview in large overviews. Each call is timed against closing the same window, so
// that the machine's speed doesn't matter.
import overview { Extent, Layout, Options, Rect, Window, arrange }
import /bench/desktops { scattered, square_for }
import /bench/timing { timed }

// The aim is about 1. The rest is for a busy machine, and a step that's quadratic takes far more.
const max_slowdown = 4

// In a cascade, every other preview is diagonally in the way, and each is nearer than the last.
type Shape = scattered | row | cascade

fn desktop(shape: Shape, count: Size) -> List<Window> {
  caption = Extent(80, 16)
  match shape {
    :scattered => scattered(count).map(window => Window { ..window, caption })
    :row => List.filled_by(count, id => Window { id, frame: Rect(230 * id, 0, 400, 400), caption })
    :cascade =>
      List.filled_by(count, id => Window { id, frame: Rect(300 * id, 300 * id, 200, 200), caption })
  }
}

fn area_for(shape: Shape, count: Size) -> Rect {
  match shape {
    :scattered => square_for(count)
    :row => Rect(0, 0, 224 * count, 300)
    :cascade => Rect(0, 0, 300 * count, 300 * count)
  }
}

// The call says whether its answer was right.
fn time(call: fn() -> Bool) -> Duration {
  (taken, is_right) = timed(() => call(), tries: 9)
  if not is_right { panic("the call gave the wrong answer") }
  taken
}

// The last window's preview grows past the level of a diagonal one, at any size of pixel.
fn with_a_corner_to_pass(unit: Int) -> Layout {
  frames = [
    (0, 0, 1920, 1080),
    (0, 200, 1100, 800),
    (600, 0, 900, 500),
    (500, 300, 1200, 400),
    (100, 300, 400, 600),
    (0, 100, 1400, 700),
    (0, 0, 900, 900),
    (1500, 300, 300, 300),
  ]

  windows = List.filled_by(frames.size, id => {
    (x, y, width, height) = frames[id]
    Window { id, frame: Rect(unit * x, unit * y, unit * width, unit * height) }
  })

  options = Options { gap: 24 * unit, recognizable_size: 160 * unit }
  arrange(windows, Rect(40 * unit, 40 * unit, 1840 * unit, 1000 * unit), options)
}

// One call is too quick to time.
fn time_passing(unit: Int) -> Duration {
  layout = with_a_corner_to_pass(unit)
  time(() => {
    List
      .filled_by(1000, more => layout.enlarged(7, 140 * unit + more))
      .all(each => each?.frame.width == 300 * unit)
  })
}

fn main() -> u8 {
  count = 100_000
  var slow = 0
  for shape in Shape.all {
    layout = arrange(desktop(shape, count), area_for(shape, count))
    for id in [0, count / 2, count - 1] {
      closing = time(() => layout.without(id).previews.size < count)
      enlarging = time(() => layout.enlarged(id, Int.max_value()) is not none)
      Console.print("{shape.name}: enlarged in {enlarging}, and closed in {closing}")
      if enlarging > closing * max_slowdown { slow += 1 }
    }
  }

  (few, many) = (time_passing(1), time_passing(100_000))
  Console.print("passed a corner in {few}, and with far more pixels in {many}")
  if many > few * max_slowdown { slow += 1 }

  if slow == 0 { 0 } else { 1 }
}

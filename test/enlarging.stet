// Enlarges a preview in large overviews. Each call is timed against closing the same window, so
// that the machine's speed doesn't matter.
import overview { Extent, Rect, Window, arrange }
import random

// The aim is about 1. The rest is for a busy machine, and a step that's quadratic takes far more.
const max_slowdown = 4

// In a cascade, every other preview is diagonally in the way, and each is nearer than the last.
type Shape = scattered | row | cascade

fn desktop(shape: Shape, count: Size) -> List<Window> {
  var rng = random.new(1)
  List.filled_by(count, id => {
    frame = match shape {
      :scattered => Rect(rng.below(9000), rng.below(9000), 1 + rng.below(2000), 1 + rng.below(1200))
      :row => Rect(230 * id, 0, 400, 400)
      :cascade => Rect(300 * id, 300 * id, 200, 200)
    }

    Window { id, frame, caption: Extent(80, 16) }
  })
}

fn area_for(shape: Shape, count: Size) -> Rect {
  match shape {
    :scattered => Rect(0, 0, 150 * count.isqrt(), 150 * count.isqrt())
    :row => Rect(0, 0, 224 * count, 300)
    :cascade => Rect(0, 0, 300 * count, 300 * count)
  }
}

// A busy machine can hold up one call, so this takes the fastest of several.
fn time(call: fn() -> Bool) -> Duration {
  var least = 1h
  for _ in 0..9 {
    started = Clock.monotonic()
    if not call() { panic("the window is open") }
    least = min(least, Clock.monotonic() - started)
  }

  least
}

fn main() -> u8 {
  count = 100_000
  var slow = 0
  for shape in Shape.all {
    layout = arrange(desktop(shape, count), area_for(shape, count))
    for id in [0, count / 2, count - 1] {
      closing = time(() => layout.without(id).previews.size < count)
      enlarging = time(() => layout.enlarged(id, Int.max_value()) is not none)
      Console.print("{shape.name}: enlarged in {enlarging}, and closed in {closing}")
      if enlarging > closing * max_slowdown { slow += 1 }
    }
  }

  if slow == 0 { 0 } else { 1 }
}

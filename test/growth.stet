// Arranges desktops that aren't scattered at random. Each is timed against one that is, so that the
// machine's speed doesn't matter.
import overview { Options, Rect, Window, arrange }
import random

const count = 100_000
const square = Rect(0, 0, 47_400, 47_400)

// A step that's quadratic takes far more than this.
const max_slowdown = 8

fn time_to_arrange(windows: [Window], area: Rect, options: Options = Options {}) -> Duration {
  started = Clock.monotonic()
  _ = arrange(windows, area, options)
  Clock.monotonic() - started
}

fn main() -> u8 {
  var rng = random.new(1)
  scattered = List.filled_by(count, id => Window {
    id,
    frame: Rect(rng.below(9000), rng.below(9000), 1 + rng.below(2000), 1 + rng.below(1200)),
    group: if id % 2 == 0 { id % 50 } else { none },
  })

  usual = time_to_arrange(scattered, square)
  column = List.filled_by(count, id => Window { id, frame: Rect(0, 30 * id, 200, 20), group: 1 })
  taken = time_to_arrange(column, square)
  Console.print("a column in one group took {taken}, and scattered windows {usual}")
  if taken <= usual * max_slowdown { 0 } else { 1 }
}

// Times ever larger overviews, of shapes that are scattered over a drawing.
import overview { Extent, Rect, Window, arrange }
import random

fn main() {
  var rng = random.new(1)
  for count in [10, 100, 1000, 10_000, 100_000] {
    windows = List.filled_by(count, id => Window {
      id,
      frame: Rect(rng.below(9000), rng.below(9000), 1 + rng.below(2000), 1 + rng.below(1200)),
      caption: Extent(rng.below(80), 16),
      group: if id % 2 == 0 { id % 50 } else { none },
    })

    side = 150 * count.isqrt()
    started = Clock.monotonic()
    layout = arrange(windows, Rect(0, 0, side, side))
    arranged = Clock.monotonic()
    left = layout.without(0).previews.size
    closed = Clock.monotonic()
    Console.print(
      "{count} windows arranged in {arranged - started}, and {left} kept in {closed - arranged}"
    )
  }
}

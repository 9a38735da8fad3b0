// Times ever larger overviews, of shapes that are scattered over a drawing.
import overview { Extent, Rect, Window, arrange }
import random

fn main() {
  var rng = random.new(1)
  for count in [10, 100, 1000, 10_000, 100_000] {
    windows = List.filled_by(count, id => Window {
      id,
      frame: Rect(rng.below(9000), rng.below(9000), 1 + rng.below(2000), 1 + rng.below(1200)),
      caption: Extent(rng.below(80), 16),
      group: if id % 2 == 0 { id % 50 } else { none },
    })

    side = 150 * count.isqrt()
    started = Clock.monotonic()
    layout = arrange(windows, Rect(0, 0, side, side))
    arranged = Clock.monotonic()
    left = layout.without(0).previews.size
    closed = Clock.monotonic()
    Console.print(
      "{count} windows arranged in {arranged - started}, and {left} kept in {closed - arranged}"
    )

    // The first is like the rest. There's no room for the second at the overview's scale.
    for frame in [windows[1].frame, Rect(0, 0, 20 * side, 10 * side)] {
      before = Clock.monotonic()
      opening = layout.with_opened(Window { id: count, frame })
      opened = Clock.monotonic()
      change = layout.with_changed(Window { id: 0, frame })
      changed = Clock.monotonic()
      Console.print("  one opened in {opened - before}, afresh: {opening.is_afresh}")
      Console.print("  one changed in {changed - opened}, afresh: {change.is_afresh}")
    }
  }
}

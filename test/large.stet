// Arranges the 100,000 windows that README.md gives a time for. No proof is about speed, so this is
// what notices a step that has become quadratic.
import overview { Extent, Rect, Window, arrange }
import random

fn main() -> u8 {
  var rng = random.new(1)
  windows = List.filled_by(100_000, id => Window {
    id,
    frame: Rect(rng.below(9000), rng.below(9000), 1 + rng.below(2000), 1 + rng.below(1200)),
    caption: Extent(rng.below(80), 16),
    group: if id % 2 == 0 { id % 50 } else { none },
  })

  started = Clock.monotonic()
  kept = arrange(windows, Rect(0, 0, 47_400, 47_400)).without(0).previews.size
  taken = Clock.monotonic() - started
  Console.print("{kept} previews were left after {taken}")

  // The limit leaves room for a slow or busy machine.
  if kept == 99_999 and taken < 50s { 0 } else { 1 }
}

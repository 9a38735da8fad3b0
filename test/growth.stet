// Arranges desktops that aren't scattered at random. Each is timed against one that is, so that the
// machine's speed doesn't matter.
import overview { Rect, Window, arrange }
import random

// A step that's quadratic takes far more than this.
const max_slowdown = 8

fn square_for(count: Size) -> Rect { Rect(0, 0, 150 * count.isqrt(), 150 * count.isqrt()) }

fn time_to_arrange(windows: [Window], area: Rect) -> Duration {
  started = Clock.monotonic()
  _ = arrange(windows, area)
  Clock.monotonic() - started
}

fn usual_time(count: Size) -> Duration {
  var rng = random.new(1)
  scattered = List.filled_by(count, id => Window {
    id,
    frame: Rect(rng.below(9000), rng.below(9000), 1 + rng.below(2000), 1 + rng.below(1200)),
    group: if id % 2 == 0 { id % 50 } else { none },
  })

  time_to_arrange(scattered, square_for(count))
}

fn is_quick(name: Str, windows: [Window], area: Rect, usual: Duration) -> Bool {
  taken = time_to_arrange(windows, area)
  if taken <= usual * max_slowdown { return true }
  Console.print("{name} took {taken}, and as many scattered windows {usual}")
  false
}

fn column_is_quick() -> Bool {
  count = 100_000
  column = List.filled_by(count, id => Window { id, frame: Rect(0, 30 * id, 200, 20), group: 1 })
  is_quick("a column in one group", column, square_for(count), usual_time(count))
}

fn bar_chart_is_quick() -> Bool {
  count = 25_000
  bars = List.filled_by(count, id => Window { id, frame: Rect(10 * id, id, 8, count - id) })
  is_quick("a bar chart", bars, Rect(0, 0, 32 * count, count), usual_time(count))
}

fn main() -> u8 {
  if [column_is_quick(), bar_chart_is_quick()].has(false) { 1 } else { 0 }
}

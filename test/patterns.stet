// Arranges desktops that aren't scattered at random. Each is timed against one that is, so that the
// machine's speed doesn't matter.
import overview { Rect, Window, arrange }
import /bench/desktops { half_grouped, scattered, square_for }
import /bench/timing { timed }

// A step that's quadratic takes far more than this.
const max_slowdown = 8

fn usual_time(count: Size) -> Duration {
  windows = half_grouped(scattered(count))
  timed(() => arrange(windows, square_for(count))).0
}

fn is_quick(name: Str, windows: [Window], area: Rect, usual: Duration) -> Bool {
  limit = usual * max_slowdown
  (taken, _) = timed(() => arrange(windows, area), tries: 2, quick_enough: limit)
  if taken <= limit { return true }
  Console.print("{name} took {taken}, and as many scattered windows {usual}")
  false
}

fn column_is_quick() -> Bool {
  count = 100_000
  column = List.filled_by(count, id => Window { id, frame: Rect(0, 30 * id, 200, 20), group: 1 })
  is_quick("a column in one group", column, square_for(count), usual_time(count))
}

fn bar_chart_is_quick() -> Bool {
  count = 25_000
  bars = List.filled_by(count, id => Window { id, frame: Rect(10 * id, id, 8, count - id) })
  is_quick("a bar chart", bars, Rect(0, 0, 32 * count, count), usual_time(count))
}

type Placement = column | row | pile
type Heights = equal | rising | falling | sawtooth
type Grouping = ungrouped | pairs | one_group
type Room = square | one_row | one_column

// In every placement, the top-to-bottom order of ungrouped windows is that of their ids.
fn patterned(
  count: Size,
  placement: Placement,
  heights: Heights,
  grouping: Grouping,
) -> List<Window> {
  List.filled_by(count, id => {
    half_height = match heights {
      :equal => count
      :rising => 1 + id
      :falling => count - id
      :sawtooth => count - id % (count / 3)
    }

    (x, center_y) = match placement {
      :column => (0, 2 * count * id)
      :row => (10 * id, 0)
      :pile => (0, 0)
    }

    group: Int? = match grouping {
      :ungrouped => none
      :pairs => id / 2
      :one_group => 0
    }

    Window { id, frame: Rect(x, center_y - half_height, 8, 2 * half_height), group }
  })
}

fn every_pattern_is_quick() -> Bool {
  count = 10_000
  usual = usual_time(count)
  var slow = 0
  for room in Room.all {
    area = match room {
      :square => square_for(count)
      :one_row => Rect(0, 0, 32 * count, 2 * count)
      :one_column => Rect(0, 0, 8, 100 * count)
    }

    for placement in Placement.all {
      for heights in Heights.all {
        for grouping in Grouping.all {
          windows = patterned(count, placement, heights, grouping)
          name = "{placement.name}, {heights.name}, {grouping.name} in {room.name}"
          if not is_quick(name, windows, area, usual) { slow += 1 }
        }
      }
    }
  }

  slow == 0
}

// In an area that's one window wide, every proposal has a break for nearly every window.
fn many_breaks_are_quick() -> Bool {
  count = 30_000
  usual = usual_time(count)
  Placement.all.all(placement => {
    windows = patterned(count, placement, :equal, :one_group)
    is_quick("one group's {placement.name}", windows, Rect(0, 0, 8, 100 * count), usual)
  })
}

fn main() -> u8 {
  passed = [
    column_is_quick(),
    bar_chart_is_quick(),
    every_pattern_is_quick(),
    many_breaks_are_quick(),
  ]
  if passed.has(false) { 1 } else { 0 }
}

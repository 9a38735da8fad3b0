// Opens and changes a window in large overviews. Each call is timed against arranging the same
// windows, so that the machine's speed doesn't matter.
import overview { Extent, Layout, Rect, Window, arrange }
import /bench/desktops { scattered, square_for }
import /bench/timing { timed }

// The aim is about 2. The rest is for a busy machine, and a step that's quadratic takes far more.
const max_slowdown = 8

type Shape = scattered | column | row | points
type Outcome = held | fell | afresh

fn desktop(shape: Shape, count: Size) -> List<Window> {
  match shape {
    :scattered => scattered(count)
    :column => List.filled_by(count, id => Window { id, frame: Rect(0, 230 * id, 200, 200) })
    :row => List.filled_by(count, id => Window { id, frame: Rect(230 * id, 0, 200, 200) })
    :points => List.filled_by(count, id => Window { id, frame: Rect(0, 30_000 * id, 1, 1) })
  }
}

fn area_for(shape: Shape, count: Size) -> Rect {
  match shape {
    :scattered => square_for(count)
    :column => Rect(0, 0, 200, 224 * count)
    :row => Rect(0, 0, 224 * count, 200)
    :points => Rect(0, 0, 100, 30_000 * count)
  }
}

// Returns how long the call took, and what came of it.
fn show(layout: Layout, window: Window, limit: Duration) -> (Duration, Outcome) {
  is_new = layout.preview(window.id) is none
  (taken, update) = timed(
    () => if is_new { layout.with_opened(window) } else { layout.with_changed(window) },
    tries: 2,
    quick_enough: limit,
  )

  if update.is_afresh { return (taken, :afresh) }
  has_held = width_of_others(update.layout, window) == width_of_others(layout, window)
  (taken, if has_held { :held } else { :fell })
}

fn width_of_others(layout: Layout, window: Window) -> Int {
  layout.previews.sum(each => if each.window.id == window.id { 0 } else { each.frame.width })
}

fn main() -> u8 {
  count = 30_000
  var slow = 0, seen = Set<Outcome>()
  for shape in Shape.all {
    (windows, area) = (desktop(shape, count), area_for(shape, count))
    (usual, layout) = timed(() => arrange(windows, area))
    limit = usual * max_slowdown

    // The first id opens a window, and the second changes one.
    for id in [count, count / 2] {
      for thirtieths in [0, 1, 20] {
        caption = Extent(area.width * thirtieths / 30, area.height * thirtieths / 200)
        window = Window { id, frame: windows[count / 3].frame, caption }
        (taken, outcome) = show(layout, window, limit)
        seen.add(outcome)
        if taken > limit {
          Console.print("{shape.name}, {outcome.name}: took {taken}, and arranging {usual}")
          slow += 1
        }
      }
    }
  }

  Console.print("{slow} calls were slow, and {seen.size} of the 3 outcomes were timed")
  if slow == 0 and seen.size == 3 { 0 } else { 1 }
}

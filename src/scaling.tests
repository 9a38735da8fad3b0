import ./geometry { Extent, Rect }
import ./search { best_previews }

fn sized(width: Length, height: Length) -> Window {
  Window { id: 0, frame: Rect(0, 0, width, height) }
}

// The scale of a lone window's overview, in an area of this width.
fn scaling_of(window: Window, width: Length) -> Scaling {
  previews = best_previews([window], Rect(0, 0, width, 1000), Options {}) else panic("it fits")
  Scaling([window], previews, Options {})
}

fn Scaling.picture(self, width: Length, height: Length) -> Extent {
  @tile(sized(width, height), Options {}).picture
}

test "another window shrinks by the same factor, even if it's longer than the rest" {
  quarter = scaling_of(sized(2000, 1000), 500)
  expect quarter.picture(1000, 400) == Extent(250, 100)
  expect quarter.picture(4000, 400) == Extent(1000, 100)
}

test "a small window stops at the recognizable size, or at the size that crowding has forced" {
  expect scaling_of(sized(2000, 1000), 500).picture(400, 200) == Extent(160, 80)
  expect scaling_of(sized(2000, 1000), 100).picture(400, 200) == Extent(100, 50)
}

test "if nothing was shrunk, nor is another window" {
  expect scaling_of(sized(each(0, 100), 0), 500).picture(4000, 400) == Extent(4000, 400)
}

test "small windows at life size don't lower the recognizable size" {
  lower = scaling_of(sized(100, 100), 500).lowered(2000, 500)
  expect lower.picture(400, 200) == Extent(160, 80)
}

test "a size that crowding has forced doesn't rise as the factor falls" {
  lower = scaling_of(sized(2000, 1000), 100).lowered(4000, 180)
  expect lower.picture(4000, 2000) == Extent(180, 90) and lower.picture(400, 200) == Extent(100, 50)
}

test "the factor stays if only small windows have to shrink" {
  lower = scaling_of(sized(2000, 1000), 500).lowered(400, 150)
  expect lower.picture(400, 200) == Extent(150, 75) and lower.picture(800, 400) == Extent(200, 100)
}

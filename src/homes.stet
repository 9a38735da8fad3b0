// A window's home is the point in the area where a person would first look for it.
import ./geometry { Coordinate, Length, Rect }
import ./input { Window }

// Maps the desktop, which is the box around all of the windows, into the area. Along each axis the
// desktop is only moved or squeezed as far as it must be, so if all of the windows are inside the
// area, each has its own center as its home.
pub type Homes { across: Axis, down: Axis }

// The distance between any two coordinates.
type Span = Int where 0 <= it < 1 << 32

// A coordinate that has been moved by a span, in either direction.
pub type Home = Int where -(1 << 33) <= it <= 1 << 33

type Axis { desktop_start: Coordinate, desktop_length: Span, start: Coordinate, length: Length }
  where length <= desktop_length

pub fn Homes.new(windows: [Window], area: Rect) -> Homes {
  require not windows.is_empty()

  first = windows[0].frame
  var left = first.x, right = first.right(), top = first.y, bottom = first.bottom()
  for window in windows {
    left = min(left, window.frame.x)
    right = max(right, window.frame.right())
    top = min(top, window.frame.y)
    bottom = max(bottom, window.frame.bottom())
  }

  Homes {
    across: Axis(left, right - left, area.x, area.width),
    down: Axis(top, bottom - top, area.y, area.height),
  }
}

pub fn Homes.x(self, window: Window) -> Home {
  @across.map(window.frame.x + window.frame.width / 2)
}

pub fn Homes.y(self, window: Window) -> Home { @down.map(window.frame.y + window.frame.height / 2) }

// How far the center of this frame is from the window's home, across and down.
pub fn Homes.move_to(self, window: Window, frame: Rect) -> (F64, F64) {
  (F64(frame.x + frame.width / 2 - @x(window)), F64(frame.y + frame.height / 2 - @y(window)))
}

fn Axis.new(
  desktop_start: Coordinate,
  desktop_length: Span,
  area_start: Coordinate,
  area_length: Length,
) -> Axis {
  length = min(desktop_length, area_length)
  start = desktop_start.clamp(area_start, area_start + area_length - length)
  Axis { desktop_start, desktop_length, start, length }
}

fn Axis.map(self, position: Coordinate) -> Home {
  offset = position - @desktop_start
  @start + if @length == @desktop_length { offset } else { offset * @length / @desktop_length }
}

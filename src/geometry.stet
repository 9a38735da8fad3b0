// Sizes and rectangles in whole pixels. x grows to the right, and y grows downward.

// Window systems keep positions and sizes in 32 bits.
const max_pixels = 2_147_483_647

pub type Coordinate = Int where -max_pixels - 1 <= it <= max_pixels
pub type Length = Int where 0 <= it <= max_pixels

pub data Extent { width: Length, height: Length }

pub data Rect { x: Coordinate, y: Coordinate, width: Length, height: Length }
  where x + width <= max_pixels and y + height <= max_pixels

pub fn Extent.new(width: Length, height: Length) -> Extent { Extent { width, height } }

pub fn Extent.long_side(self) -> Length { max(@width, @height) }

pub fn Rect.new(x: Coordinate, y: Coordinate, width: Length, height: Length) -> Rect {
  require x + width <= max_pixels and y + height <= max_pixels

  Rect { x, y, width, height }
}

// For numbers from outside. Returns none where `Rect(…)` would panic.
pub fn Rect.of(x: Int, y: Int, width: Int, height: Int) -> Rect? {
  claim (result is not none) == (is_span(x, width) and is_span(y, height))
  claim if result is some(rect) {
    rect.x == x and rect.y == y and rect.width == width and rect.height == height
  }

  (left, top) = (try Coordinate.of(x), try Coordinate.of(y))
  extent = Extent(try Length.of(width), try Length.of(height))
  if left + extent.width > max_pixels or top + extent.height > max_pixels { return none }
  Rect(left, top, extent.width, extent.height)
}

// Whether the length isn't negative, and it and both of its ends fit in 32 bits.
spec fn is_span(start: Int, length: Int) -> Bool {
  0 <= length < 1 << 31 and -(1 << 31) <= start and start + length < 1 << 31
}

pub fn Rect.extent(self) -> Extent {
  claim result.width == @width and result.height == @height

  Extent(@width, @height)
}

pub fn Rect.is_empty(self) -> Bool { @width == 0 or @height == 0 }

// Whether some pixel is in both.
pub fn Rect.overlaps(self, other: Rect) -> Bool {
  max(@x, other.x) < min(@right(), other.right())
    and max(@y, other.y) < min(@bottom(), other.bottom())
}

pub fn Rect.right(self) -> Coordinate { @x + @width }
pub fn Rect.bottom(self) -> Coordinate { @y + @height }

// Centers are doubled, so that those half a pixel apart still compare correctly.
pub type DoubledCoordinate = Int where 2 * (-max_pixels - 1) <= it <= 2 * max_pixels

pub fn doubled_center_x(rect: Rect) -> DoubledCoordinate { 2 * rect.x + rect.width }
pub fn doubled_center_y(rect: Rect) -> DoubledCoordinate { 2 * rect.y + rect.height }

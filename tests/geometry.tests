import overview { Coordinate, Length, Rect }

// Checks numbers from outside in the way that README.md advises.
fn checked_rect(x: Int, y: Int, width: Int, height: Int) -> Rect? {
  Rect(try Coordinate.of(x), try Coordinate.of(y), try Length.of(width), try Length.of(height))
}

test "a window whose far edge doesn't fit in 32 bits is turned down, and doesn't panic" {
  expect checked_rect(2_147_483_600, 0, 800, 600) is none
}

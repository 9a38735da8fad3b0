import overview { Coordinate, Length, Rect }

// Checks numbers from outside in the way that README.md advises.
fn checked_rect(x: Int, y: Int, width: Int, height: Int) -> Rect? {
  Rect(try Coordinate.of(x), try Coordinate.of(y), try Length.of(width), try Length.of(height))
}

test "a window whose far edge doesn't fit in 32 bits is turned down, and doesn't panic" {
  expect checked_rect(2_147_483_600, 0, 800, 600) is none
}

const low = -2_147_483_648
const high = 2_147_483_647

test "numbers make a rectangle exactly when no size is negative and all edges fit in 32 bits" {
  start = each(Int.min_value(), low - 1, low, -1, 0, 1, high, high + 1, Int.max_value())
  length = each(Int.min_value(), -1, 0, 1, high, high + 1, Int.max_value())
  if 0 <= length <= high and low <= start <= high - length {
    expect checked_rect(start, 2, length, 3) == Rect(start, 2, length, 3)
    expect checked_rect(2, start, 3, length) == Rect(2, start, 3, length)
  } else {
    expect checked_rect(start, 2, length, 3) is none and checked_rect(2, start, 3, length) is none
  }
}

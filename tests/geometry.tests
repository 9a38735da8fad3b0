import overview { Rect }
import ./helpers { high, low }

test "a window whose far edge doesn't fit in 32 bits is turned down, and doesn't panic" {
  expect Rect.of(2_147_483_600, 0, 800, 600) is none
}

test "numbers make a rectangle exactly when no size is negative and all edges fit in 32 bits" {
  start = each(Int.min_value(), low - 1, low, -1, 0, 1, high, high + 1, Int.max_value())
  length = each(Int.min_value(), -1, 0, 1, high, high + 1, Int.max_value())
  if 0 <= length <= high and low <= start <= high - length {
    expect Rect.of(start, 2, length, 3) == Rect(start, 2, length, 3)
    expect Rect.of(2, start, 3, length) == Rect(2, start, 3, length)
  } else {
    expect Rect.of(start, 2, length, 3) is none and Rect.of(2, start, 3, length) is none
  }
}

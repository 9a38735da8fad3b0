// The terms that the package's claims are written in. They share no code with what they judge.
import ./geometry { Rect }

// Whether width by height is the real rectangle at life size or smaller. The shorter side is within
// half a pixel of its exact share of the longer, or is 1 where it would have rounded to nothing.
pub spec fn is_miniature(width: Int, height: Int, real: Rect) -> Bool {
  min(1, real.width) <= width <= real.width
    and min(1, real.height) <= height <= real.height
    and if real.width >= real.height {
      is_rounded(height, real.height * width, real.width)
    } else {
      is_rounded(width, real.width * height, real.height)
    }
}

spec fn is_rounded(side: Int, numerator: Int, denominator: Int) -> Bool {
  error = side * denominator - numerator
  -denominator <= 2 * error <= denominator or (side == 1 and error > 0)
}

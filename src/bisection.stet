// A binary search for the largest zoom that fits. The caller has the loop, so that its invariants
// can say what fits.
import ./scaling { Zoom }

// The answer is between these. If no zoom fits, the search ends at the smallest.
pub type Bisection { pub readonly low: Zoom, pub readonly high: Zoom } where low <= high

pub fn Bisection.new(limit: Zoom) -> Bisection { Bisection { low: 1, high: limit } }

// The zoom to try next, or none once `low` is the answer.
pub fn Bisection.next(self) -> Zoom? {
  if @low < @high { (@low + @high + 1) / 2 } else { none }
}

pub fn Bisection.record(edit self, zoom: Zoom, fits: Bool) {
  require @low < zoom <= @high
  claim @high - @low < old @high - old @low

  if fits { @low = zoom } else { @high = zoom - 1 }
}

// The top-to-bottom order, for claims. It shares no code with what it judges.
import ./input { Window }
import ./rules { has_distinct_ids }

// Whether these are the same windows, in the order in which they're dealt into rows.
pub spec fn is_top_to_bottom(ordered: [Window], windows: [Window]) -> Bool {
  is_permutation(ordered, windows) and every j in 0..ordered.size {
    every i in 0..j {
      place_in_order(ordered[i], windows) <= place_in_order(ordered[j], windows)
    }
  }
}

// Windows go by their group's mean center, and then by their own. Ids break the ties.
pub spec fn place_in_order(window: Window, windows: [Window]) -> (Int, Int, Int, Int, Int, Int) {
  opaque

  claim result.5 == window.id

  group = if window.group is none {
    [window]
  } else {
    windows.filter(other => other.group == window.group)
  }

  (mean_y(group), mean_x(group), least_id(group), mean_y([window]), mean_x([window]), window.id)
}

// Centers are doubled, so that they're whole numbers.
pub spec fn mean_y(windows: [Window]) -> Int {
  windows.sum(window => 2 * window.frame.y + window.frame.height).floor_div(max(1, windows.size))
}

pub spec fn mean_x(windows: [Window]) -> Int {
  windows.sum(window => 2 * window.frame.x + window.frame.width).floor_div(max(1, windows.size))
}

// This can't call a list's `min`, which is code, and would limit how many windows the order is
// defined for. A program that adds the package couldn't prove that limit.
pub spec fn least_id(windows: [Window]) -> Int {
  claim every window in windows { result <= window.id }
  claim windows.is_empty() or any window in windows { window.id == result }

  last = windows.last() else return 0
  if windows.size == 1 { last.id } else { min(least_id(windows[..windows.size - 1]), last.id) }
}

// No two windows tie, so however they're sorted, they come out the same.
pub proof fn only_one_order(a: [Window], b: [Window], windows: [Window]) {
  require has_distinct_ids(windows)
    and is_top_to_bottom(a, windows)
    and is_top_to_bottom(b, windows)
  claim a == b

  permutation_sorted(a, b, (x, y) => place_in_order(x, windows) < place_in_order(y, windows))
}

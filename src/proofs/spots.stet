// What it means for a spot to suit a window, and for the window to have taken it.
part of spots

pub spec fn has_numbered_rows(previews: [Preview]) -> Bool {
  skips_no_row(previews) and every j in 0..previews.size {
    every i in 0..j { previews[i].row <= previews[j].row }
  }
}

// Whether each row is also in the order of its windows' centers.
pub spec fn has_ordered_rows(previews: [Preview]) -> Bool {
  has_numbered_rows(previews) and every j, right in previews {
    every i in 0..j {
      previews[i].row != right.row
        or not is_centered_left_of(right.window.frame, previews[i].window.frame)
    }
  }
}

pub spec fn are_row_edges(edges: [Size], previews: [Preview]) -> Bool {
  edges.size == row_count(previews, previews.size) + 1
    and edges[0] == 0
    and edges[edges.size - 1] == previews.size
    and (every row in 1..edges.size { edges[row - 1] < edges[row] })
    and every row, edge in edges {
      edge <= previews.size
        and row == row_count(previews, edge)
        and every i, preview in previews { (i < edge) == (preview.row < row) }
    }
}

// Whether a preview of the window would keep the rows numbered and in order there.
pub spec fn Spot.suits(self, previews: [Preview], window: Window) -> Bool {
  @end <= previews.size and @row == row_count(previews, @start) and every i, other in previews {
    if i < @start {
      other.row < @row
    } else if i < @at {
      other.row == @row and not is_centered_left_of(window.frame, other.window.frame)
    } else if i < @end {
      other.row == @row and not is_centered_left_of(other.window.frame, window.frame)
    } else {
      other.row > @row or (other.row == @row and @start == @end)
    }
  }
}

// Whether `after` has the window at this spot, and the others around it, none larger.
pub spec fn Spot.is_taken(self, others: [Preview], window: Window, after: [Preview]) -> Bool {
  @at < after.size
    and after.size == others.size + 1
    and after[@at].window == window
    and after[@at].row == @row
    and every i, was in others {
      now = after[if i < @at { i } else { i + 1 }]
      now.window == was.window
        and is_no_larger(now, was)
        and now.row == (if @start == @end and i >= @at { was.row + 1 } else { was.row })
    }
}

pub spec fn is_new_among(others: [Preview], window: Window) -> Bool {
  every j, other in others {
    other.window.id != window.id and every i in 0..j { others[i].window.id != other.window.id }
  }
}

pub proof fn taking_inserts(spot: Spot, others: [Preview], window: Window, after: [Preview]) {
  require spot.suits(others, window) and is_new_among(others, window)
  require spot.is_taken(others, window, after)
  claim has_distinct_ids(after.map(each => each.window))
  claim is_insertion(others, window, after, spot.at)

  prove every k, now in after {
    now.window
      == if k == spot.at {
        window
      } else {
        others[if k < spot.at { k } else { k - 1 }].window
      }
  }
}

spec fn has_own_row(previews: [Preview], at: Int) -> Bool {
  row = previews.get(at)?.row
  previews.get(at - 1)?.row != row and previews.get(at + 1)?.row != row
}

pub spec fn is_lifted(previews: [Preview], at: Int, others: [Preview]) -> Bool {
  others.size == previews.size - 1 and every i, now in others {
    was = previews[if i < at { i } else { i + 1 }]
    now.window == was.window
      and now.frame == was.frame
      and now.caption == was.caption
      and now.bounds == was.bounds
      and now.row == (if has_own_row(previews, at) and i >= at { was.row - 1 } else { was.row })
  }
}

// Lifting a preview out may renumber the rows, but what's said of the others holds as they were.
pub proof fn lifting_hides_nothing(
  previews: [Preview],
  at: Size,
  others: [Preview],
  window: Window,
  gap: Length,
) {
  require at < previews.size and has_numbered_rows(previews) and is_lifted(previews, at, others)
  claim every after: List<Preview> {
    every to in 0..after.size {
      (if is_insertion(others, window, after, to) {
        is_insertion(previews.without(at), window, after, to)
      })
        and if only_slides(others, after, to, gap) {
          only_slides(previews.without(at), after, to, gap)
        }
    }
  }
}

// Whether the spot is in the row that the preview at `at` is lifted out of, and suits the window.
pub spec fn Spot.is_row_of(self, previews: [Preview], at: Int, window: Window) -> Bool {
  previews.get(at)?.row == @row
    and @start <= at <= @end
    and (@start == @end) == has_own_row(previews, at)
    and every others: List<Preview> {
      if is_lifted(previews, at, others) { @suits(others, window) }
    }
}

// The terms that the claims about opening and changing a window are written in. They share no code
// with what they judge.
import ./input { Window }
import ./preview { Preview }
import ./rules { is_slide }

pub spec fn is_no_larger(now: Preview, was: Preview) -> Bool {
  now.frame.width <= was.frame.width and now.frame.height <= was.frame.height
}

// Whether `after` has the window at `to`, and otherwise has the others in their order, with their
// companions in a row, and none larger.
pub spec fn is_insertion(others: [Preview], window: Window, after: [Preview], to: Int) -> Bool {
  placed = after.get(to) else return false
  rest = after.without(to)
  placed.window == window and rest.size == others.size and every j, now in rest {
    now.window == others[j].window
      and is_no_larger(now, others[j])
      and every i in 0..j { (rest[i].row == now.row) == (others[i].row == others[j].row) }
  }
}

// Whether the others keep their sizes, and slide by at most the size of the preview at `to`, with
// its caption and a gap. Only those in its row slide sideways.
pub spec fn only_slides(others: [Preview], after: [Preview], to: Int, gap: Int) -> Bool {
  placed = after.get(to) else return false
  after.size == others.size + 1 and every i, now in after.without(to) {
    across = if now.row == placed.row { placed.bounds.width + gap } else { 0 }
    down = placed.bounds.height + gap
    is_slide(others[i].frame, now.frame, across, down)
      and is_slide(others[i].caption, now.caption, across, down)
  }
}

// Whether every preview is in the row that it had, when the one at `at` has gone to `to`.
pub spec fn keeps_rows(before: [Preview], at: Int, after: [Preview], to: Int) -> Bool {
  if not (0 <= at < before.size and 0 <= to < after.size) { return false }
  (was, now) = (before.without(at), after.without(to))
  after[to].row == before[at].row
    and now.size == was.size
    and every i, preview in now { preview.row == was[i].row }
}

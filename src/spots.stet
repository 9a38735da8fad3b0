// The places in an overview's reading order where one more preview may go.
import ./geometry { doubled_center_x }
import ./input { Window }
import ./preview { Preview }

// The preview goes before the one at `at`, in a row with those from `start` to `end`. If there are
// none, it starts a row of its own, and the rows from `row` on are renumbered.
pub data Spot { row: Size, start: Size, at: Size, end: Size } where start <= at <= end

pub fn Spot.is_new_row(self) -> Bool { @start == @end }

// Where each row starts, and then where the last one ends.
pub fn row_edges(previews: [Preview]) -> List<Size> {
  var edges = List<Size>()
  for at, preview in previews {
    if preview.row == edges.size { edges.push(at) }
  }

  edges.push(previews.size)
  edges
}

// A newcomer may join any row, after the windows with the same center, or start a row anywhere.
pub fn spots_for_newcomer(previews: [Preview], window: Window) -> List<Spot> {
  edges = row_edges(previews)
  center = doubled_center_x(window.frame)
  joining = List.filled_by(edges.size - 1, row => {
    (start, end) = (edges[row], edges[row + 1])
    right = previews[start..end].find_where(other => doubled_center_x(other.window.frame) > center)
    Spot { row, start, at: start + (right else (end - start)), end }
  })

  joining + List.filled_by(edges.size, row => new_row(row, edges[row]))
}

fn new_row(row: Size, at: Size) -> Spot { Spot { row, start: at, at, end: at } }

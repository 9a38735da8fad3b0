// A spot is a point in an overview's reading order where one more preview may go.
part proofs/spots

import ./closing { is_alone }
import ./geometry { Length, doubled_center_x }
import ./input { Window }
import ./preview { Preview }
import ./rules { has_distinct_ids, is_centered_left_of, row_count, skips_no_row }
import ./steady_rules { is_insertion, is_no_larger, only_slides }

// The preview goes before the one at `at`, in a row with those from `start` to `end`. If there are
// none, it starts a row of its own, and the rows from `row` on are renumbered.
pub data Spot { row: Size, start: Size, at: Size, end: Size } where start <= at <= end

pub fn Spot.is_new_row(self) -> Bool { @start == @end }

// Where each row starts, and then where the last one ends.
pub fn row_edges(previews: [Preview]) -> List<Size> {
  proved require has_numbered_rows(previews)
  claim are_row_edges(result, previews)

  var edges = List<Size>()
  for at, preview in previews {
    invariant edges.size == row_count(previews, at) and are_row_edges(edges + [at], previews[..at])

    if preview.row == edges.size { edges.push(at) }
  }

  edges.push(previews.size)
  edges
}

// A newcomer may join any row, after the windows with the same center, or start a row anywhere.
pub fn spots_for_newcomer(previews: [Preview], window: Window) -> List<Spot> {
  proved require has_ordered_rows(previews)
  claim every spot in result { spot.suits(previews, window) }

  edges = row_edges(previews)
  center = doubled_center_x(window.frame)
  joining = List.filled_by(edges.size - 1, row => {
    (start, end) = (edges[row], edges[row + 1])
    right = previews[start..end].find_where(other => center_of(other) > center)
    Spot { row, start, at: start + (right else (end - start)), end }
  })

  joining + List.filled_by(edges.size, row => new_row(row, edges[row]))
}

// The other previews, as they stand. If this one had a row to itself, the lower rows are
// renumbered.
pub fn lift_out(previews: [Preview], at: Size) -> List<Preview> {
  proved require at < previews.size and has_numbered_rows(previews)
  claim is_lifted(previews, at, result)

  was_alone = is_alone(previews, at)
  List.filled_by(previews.size - 1, i => {
    preview = previews[if i < at { i } else { i + 1 }]
    preview.moved(0, 0, if was_alone and i >= at { preview.row - 1 } else { preview.row })
  })
}

// Where the preview at `at` goes back once it's lifted out, if this is now its window. It stays in
// its row, and only passes the windows whose centers it has passed.
pub fn spot_for_change(previews: [Preview], at: Size, window: Window) -> Spot {
  proved require at < previews.size and has_ordered_rows(previews)
  claim result.is_row_of(previews, at, window)

  row = previews[at].row
  edges = row_edges(previews)
  (start, end) = (edges[row], edges[row + 1])
  center = doubled_center_x(window.frame)
  right = previews[start..at].find_where(other => center_of(other) > center)
  left = previews[at + 1..end].find_last_where(other => center_of(other) < center)
  to = if right is some(i) { start + i } else if left is some(i) { at + 1 + i } else { at }
  Spot { row, start, at: to, end: end - 1 }
}

fn center_of(preview: Preview) -> Int { doubled_center_x(preview.window.frame) }

fn new_row(row: Size, at: Size) -> Spot { Spot { row, start: at, at, end: at } }

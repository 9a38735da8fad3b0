// Ways to break a sequence into rows. Each returns where the rows after the first start.
import ./cut_rules { is_cut }
import ./geometry { DoubledCoordinate }
import ./input { Window, share_a_group }

// Makes the rows about equally wide. There are fewer of them if an item is wider than a whole row.
pub fn even_breaks(widths: [Int], row_count: Int) -> List<Size> {
  require widths.all(width => width > 0)
  claim is_cut(result, widths.size) or widths.is_empty()

  share = widths.sum(width => F64(width)) / F64(row_count)
  var breaks = List<Size>(), done = 0.0, previous_row = 0.0
  for at, width in widths {
    invariant is_cut(breaks, max(1, at))

    row = ((done + F64(width) / 2.0) / share).floor()
    if at > 0 and row > previous_row { breaks.push(at) }
    previous_row = row
    done += F64(width)
  }

  breaks
}

// Breaks at the largest steps between rising levels, which is where a person already sees rows.
pub fn natural_breaks(levels: [DoubledCoordinate], row_count: Int) -> List<Size> {
  require 1 <= row_count <= levels.size
  claim is_cut(result, levels.size)

  var steps = List.filled_by(levels.size - 1, at => (levels[at] - levels[at + 1], Size(at + 1)))
  steps.sort_by_int(step => step.0)
  steps[..row_count - 1].map(step => step.1).sorted()
}

// Breaks wherever a window is wholly below the one before it, which keeps a tiled desktop's rows.
pub fn existing_breaks(windows: [Window]) -> List<Size> {
  claim is_cut(result, windows.size) or windows.is_empty()

  var breaks = List<Size>()
  for at in 1..windows.size {
    (before, frame) = (windows[at - 1].frame, windows[at].frame)

    // The second test is for windows with no height, which can be on the same line.
    if frame.y >= before.bottom() and frame.bottom() > before.y { breaks.push(at) }
  }

  breaks
}

// Moves each break that would split a group to the nearer end of that group.
pub fn outside_groups(breaks: [Size], windows: [Window]) -> List<Size> {
  proved require is_cut(breaks, windows.size)
  claim is_cut(result, windows.size)

  // The windows from `start` to `end` are one group, or one window that has none. They
  // only move forward, so a large group isn't measured again for each break that's in it.
  var moved = List<Size>(), start = 0, end = 0
  for at in breaks {
    while end <= at or (end < windows.size and share_a_group(windows[start], windows[end])) {
      decreases windows.size - end

      if not share_a_group(windows[start], windows[end]) { start = end }
      end += 1
    }

    nearer = if at - start <= end - at { start } else { end }
    if (moved.last() else 0) < nearer < windows.size { moved.push(nearer) }
  }

  moved
}

// All of the ways to break this many items.
pub fn every_cut(count: Size) -> List<List<Size>> {
  require count > 0
  claim every breaks in result { is_cut(breaks, count) }

  var cuts: List<List<Size>> = [[]]
  for at in 1..count {
    invariant every breaks in cuts { is_cut(breaks, at) }

    cuts.append(cuts.map(breaks => breaks + [Size(at)]))
  }

  cuts
}

// How many groups these breaks spread over more than one row.
pub fn groups_cut(breaks: [Size], windows: [Window]) -> Size {
  proved require is_cut(breaks, windows.size)

  inside = breaks.filter(at => share_a_group(windows[at - 1], windows[at]))
  Set.of(inside.map(at => windows[at].group)).size
}

expect even_breaks([1, 1, 1, 1, 1, 1], 3) == [2, 4]
expect even_breaks([6, 2, 2, 2], 2) == [1]
expect even_breaks([1, 1, 100], 3) == [2]
expect natural_breaks([0, 5, 100, 110, 400], 3) == [2, 4]
expect natural_breaks([0], 1).is_empty()
expect every_cut(3) == [[], [1], [2], [1, 2]]

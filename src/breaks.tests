import ./geometry { Rect }

fn in_groups(groups: [Int?]) -> List<Window> {
  List.filled_by(groups.size, id => Window { id, frame: Rect(0, 0, 10, 10), group: groups[id] })
}

test "an item goes in the row that its middle falls in" {
  expect even_breaks([3, 5, 2], 2) == [1]
  expect even_breaks([2, 5, 3], 2) == [2]
}

test "a window that touches the one above it starts a row, and one that overlaps it doesn't" {
  windows = [0, 100, 199].map(y => Window { id: y, frame: Rect(0, y, 100, 100) })
  expect existing_breaks(windows) == [1]
}

test "a break inside a group moves to its nearer end, or to its start in a tie" {
  windows = in_groups([none, none, 1, 1, 1, 1, none, none])
  expect [1, 2, 3, 4, 5, 6, 7].flat_map(at => outside_groups([at], windows))
    == [1, 2, 2, 2, 6, 6, 7]
}

test "breaks that move to one place, or to either end, leave no empty row" {
  expect outside_groups([1, 3, 4, 5, 7], in_groups([1, 1, 1, 1, 2, 2, 2, 2])) == [4]
}

test "a group counts as cut once, however many rows it takes" {
  windows = in_groups([1, 1, 1, none, none, 2, 2])
  expect groups_cut([3, 4, 5], windows) == 0
  expect groups_cut([1, 2], windows) == 1
  expect groups_cut([1, 6], windows) == 2
}

import overview { Extent, Rect, Window, arrange }
import ./helpers {
  Count, captioned, expect_rules, grouped_desktop, ids_by_row, inside_margins, numbered, screen,
}

fn with_groups(windows: [Window], groups: [Int?]) -> List<Window> {
  List.filled_by(windows.size, at => Window { ..windows[at], group: groups[at] })
}

test "a group is gathered into one row" {
  quarters = numbered([
    Rect(0, 0, 960, 540),
    Rect(960, 0, 960, 540),
    Rect(0, 540, 960, 540),
    Rect(960, 540, 960, 540),
  ])

  expect ids_by_row(arrange(quarters, screen)) == [[0, 1], [2, 3]]
  expect ids_by_row(arrange(with_groups(quarters, [5, 6, 6, 5]), screen)) == [[0, 3], [2, 1]]
}

test "maximized windows are put beside the rest of their group" {
  windows = with_groups(numbered(List.filled(6, screen)), [1, 2, none, 1, 2, 1])
  expect ids_by_row(arrange(windows, screen)) == [[0, 3, 5], [1, 4, 2]]
}

test "a group never overrides the left-to-right order" {
  windows = numbered([Rect(0, 0, 400, 300), Rect(300, 0, 400, 300), Rect(600, 0, 400, 300)])
  strip = Rect(0, 0, 1920, 200)
  expect ids_by_row(arrange(with_groups(windows, [1, none, 1]), strip)) == [[0, 1, 2]]
}

test "a large group takes several rows" {
  windows = numbered(List.filled(9, screen)).map(window => Window { ..window, group: 1 })
  expect ids_by_row(arrange(windows, screen)) == [[0, 1, 2], [3, 4, 5], [6, 7, 8]]
}

test "a group stays whole, if that gives previews as large and shorter moves" {
  windows = captioned([
    Rect(200, 0, 400, 800),
    Rect(900, 200, 500, 500),
    Rect(200, 200, 900, 600),
    Rect(100, 100, 1200, 800),
    Rect(500, 100, 1300, 700),
  ])

  layout = arrange(with_groups(windows, [0, 1, 2, 1, 2]), inside_margins)
  expect ids_by_row(layout) == [[1, 3, 5], [4, 2]]
  expect layout.preview(5)?.frame.width == 751
}

test "a group stays whole, if the sizes and the moves are the same either way" {
  windows = with_groups(captioned([screen; 10]), [1, 2, 3, 3, 4, 4, 4, 4, 5, 6])
  layout = arrange(windows, inside_margins)
  expect ids_by_row(layout) == [[1, 2, 3, 4], [5, 6, 7, 8], [9, 10]]
  expect layout.previews.all(preview => preview.frame.extent() == Extent(442, 249))
}

test "moves that are only longer by rounding don't count against a whole group" {
  // They're longer by a tenth of a pixel in all.
  windows = captioned([
    Rect(300, 200, 800, 700),
    Rect(0, 600, 800, 200),
    Rect(800, 100, 1000, 500),
    Rect(1200, 200, 600, 300),
  ])
  layout = arrange(with_groups(windows, [1, 2, 0, 2]), inside_margins)
  expect layout.preview(2)?.row == layout.preview(4)?.row
}

test "a group is still cut for moves that are shorter by more than rounding" {
  // They're shorter by three pixels in all, and rounding accounts for two.
  windows = captioned([
    Rect(1100, 100, 700, 700),
    Rect(0, 600, 600, 300),
    Rect(600, 200, 1200, 700),
    Rect(700, 200, 600, 800),
  ])
  expect ids_by_row(arrange(with_groups(windows, [0, 0, 2, 1]), inside_margins)) == [[3, 1], [2, 4]]
}

test "grouped windows are arranged by the rules, however they're stacked" (
  seed: u32,
  count: Count,
) {
  windows = grouped_desktop(seed, count)
  layout = arrange(windows, screen)
  expect_rules(layout, windows, screen)
  expect arrange(windows.reversed(), screen).previews == layout.previews
}

test "the rows between a group's first and last hold nothing else" (seed: u32, count: Count) {
  previews = arrange(grouped_desktop(seed, count), screen).previews
  for group, members in previews.group_by(preview => preview.window.group) {
    if group is none { continue }
    (first, last) = (members[0].row, members[members.size - 1].row)
    expect previews.all(
      preview => preview.window.group == group or not (first < preview.row < last)
    )
  }
}

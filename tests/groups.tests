import overview { Rect, Window, arrange }
import ./helpers { Count, expect_rules, grouped_desktop, ids_by_row, numbered, screen }

fn with_groups(windows: [Window], groups: [Int?]) -> List<Window> {
  windows.map(window => Window { ..window, group: groups[window.id] })
}

test "a group is gathered into one row" {
  quarters = numbered([
    Rect(0, 0, 960, 540),
    Rect(960, 0, 960, 540),
    Rect(0, 540, 960, 540),
    Rect(960, 540, 960, 540),
  ])

  expect ids_by_row(arrange(quarters, screen)) == [[0, 1], [2, 3]]
  expect ids_by_row(arrange(with_groups(quarters, [5, 6, 6, 5]), screen)) == [[0, 3], [2, 1]]
}

test "maximized windows are put beside the rest of their group" {
  windows = with_groups(numbered(List.filled(6, screen)), [1, 2, none, 1, 2, 1])
  expect ids_by_row(arrange(windows, screen)) == [[0, 3, 5], [1, 4, 2]]
}

test "a group never overrides the left-to-right order" {
  windows = numbered([Rect(0, 0, 400, 300), Rect(300, 0, 400, 300), Rect(600, 0, 400, 300)])
  strip = Rect(0, 0, 1920, 200)
  expect ids_by_row(arrange(with_groups(windows, [1, none, 1]), strip)) == [[0, 1, 2]]
}

test "a large group takes several rows" {
  windows = numbered(List.filled(9, screen)).map(window => Window { ..window, group: 1 })
  expect ids_by_row(arrange(windows, screen)) == [[0, 1, 2], [3, 4, 5], [6, 7, 8]]
}

test "grouped windows are arranged by the rules, however they're stacked" (
  seed: u32,
  count: Count,
) {
  windows = grouped_desktop(seed, count)
  layout = arrange(windows, screen)
  expect_rules(layout, windows, screen)
  expect arrange(windows.reversed(), screen).previews == layout.previews
}

test "the rows between a group's first and last hold nothing else" (seed: u32, count: Count) {
  previews = arrange(grouped_desktop(seed, count), screen).previews
  for group, members in previews.group_by(preview => preview.window.group) {
    if group is none { continue }
    (first, last) = (members[0].row, members[members.size - 1].row)
    expect previews.all(
      preview => preview.window.group == group or not (first < preview.row < last)
    )
  }
}

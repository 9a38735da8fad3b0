import random
import ./geometry { Extent }
import ./homes { Homes }

// Whether each group that's narrow enough for a row at the floor is in one row.
fn keeps_groups_whole(stage: Stage, windows: [Window], breaks: [Size], floor: Zoom) -> Bool {
  breaks.all(at => {
    group = windows[at].group else return true
    members = windows.filter(window => window.group == group)
    width =
      members.sum(window => stage.tile(window, floor).width + stage.options.gap) - stage.options.gap
    windows[at - 1].group != group or width > stage.area.width
  })
}

test "the finalists keep groups whole, if any cut that reaches the floor does" (seed: u32) {
  var rng = random.new(seed)
  drawn = List.filled_by(8, id => Window {
    id,
    frame: Rect(rng.below(800), rng.below(400), 300 + rng.below(900), 200 + rng.below(800)),
    caption: Extent(150, 20),
    group: if rng.below(5) == 0 { none } else { rng.below(3) },
  })

  area = Rect(0, 0, 1000 + rng.below(1000), 1000)
  stage = Stage(drawn, area, Options {})
  windows = top_to_bottom(drawn, Anchors(drawn))
  best = tightest_rows(stage, windows) else panic("they fit")
  floor = (4 * best.zoom).ceil_div(5)
  cuts = List.filled_by(128, choice => {
    List.filled_by(7, at => Size(at + 1)).filter(at => ((choice >> (at - 1)) & 1) == 1)
  })

  can_be_whole = cuts.any(breaks => {
    stage.allows(windows, breaks, floor) and keeps_groups_whole(stage, windows, breaks, floor)
  })

  found = finalists(stage, windows, [best.breaks], floor)
  expect not found.is_empty()
  expect found.all(breaks => keeps_groups_whole(stage, windows, breaks, floor) == can_be_whole)
}

test "even rows, natural rows and rows of whole groups are all proposed" {
  // The tightest rows start at 3 and 6, the largest step down is at 1, and 4 to 6 are a group.
  windows = List.filled_by(9, id => Window {
    id,
    frame: Rect(0, if id == 0 { 0 } else { 100 + id }, 800, 800),
    group: if 4 <= id <= 6 { 1 } else { none },
  })

  area = Rect(0, 0, 1000, 1000)
  stage = Stage(windows, area, Options {})
  best = tightest_rows(stage, windows) else panic("they fit")
  proposed = proposals(stage, windows, Anchors(windows), best)
  expect proposed[0] == [3, 6]
  expect proposed.has([1]) and proposed.has([3, 7])

  // Even rows are tried up to three more than the tightest.
  expect proposed.has(even_breaks([1; 9], each(1..=6)))
}

// How many groups are in more than one row, the longest side of any preview, and the total move.
fn merits(previews: [Preview], homes: Homes) -> (Int, Int, F64) {
  var parted = Set<Int>(), longest = 0, total = 0.0
  for preview in previews {
    Preview { window, row, frame, .. } = preview
    if window.group is some(group)
        and previews.any(other => other.window.group == group and other.row != row) {
      parted.add(group)
    }

    longest = max(longest, max(frame.width, frame.height))
    across = frame.x + frame.width / 2 - homes.x(window)
    down = frame.y + frame.height / 2 - homes.y(window)
    total += F64(across * across + down * down).sqrt()
  }

  (parted.size, longest, total)
}

// Lays out every cut of the top-to-bottom order.
fn expect_no_needless_cut(windows: [Window], area: Rect) {
  stage = Stage(windows, area, Options {})
  chosen = best_previews(windows, area, Options {}) else panic("they fit")
  (parted, longest, total) = merits(chosen, stage.homes)
  if parted == 0 { return }
  ordered = top_to_bottom(windows, Anchors(windows))
  places = List.filled_by(windows.size - 1, at => Size(at + 1))
  for choice in 0..1 << places.size {
    breaks = places.filter(at => ((choice >> (at - 1)) & 1) == 1)
    other = merits(stage.lay_out(ordered, breaks) else continue, stage.homes)
    expect other.0 >= parted or other.1 < longest or other.2 > total + F64(windows.size) / 2.0
  }
}

type Few = Int where 2 <= it <= 12

test "a group is only cut for larger previews or shorter moves" (seed: u32, count: Few) {
  var rng = random.new(seed)

  // Fewer windows have fewer cuts to try, so more desktops are drawn.
  for _ in 0..1 << ((12 - count) / 2) {
    groups = 1 + rng.below(6)
    windows = List.filled_by(count, id => Window {
      id,
      frame: Rect(rng.below(800), rng.below(400), 300 + rng.below(900), 200 + rng.below(800)),
      caption: Extent(150, 20),
      group: if rng.below(8) == 0 { none } else { rng.below(groups) },
    })

    expect_no_needless_cut(windows, Rect(40, 40, 1840, 1000))
  }
}

test "that holds however maximized windows are grouped, where many cuts tie" {
  count = each(2..=10)
  for starts in 0..1 << (count - 1) {
    var windows = List<Window>(), group = 0
    for id in 0..count {
      windows.push(Window { id, frame: Rect(0, 0, 1920, 1080), caption: Extent(150, 20), group })
      group += (starts >> id) & 1
    }

    expect_no_needless_cut(windows, Rect(40, 40, 1840, 1000))
  }
}

import overview { Layout, arrange }
import random
import ./helpers { Count, desktop, expect_rules, grid, grouped_desktop, screen, travel }

fn corners(layout: Layout) -> List<(Int, Int)> {
  layout.previews.map(preview => (Int(preview.frame.x), Int(preview.frame.y)))
}

test "a row closes over the hole, and the other rows stay still" {
  expect corners(grid(3, 2).without(each(0..3)))
    == [(55, 0), (165, 0), (0, 110), (110, 110), (220, 110)]
}

test "the rows close over an emptied row, and become neighbors" {
  layout = grid(1, 3).without(1)
  expect corners(layout) == [(0, 55), (0, 165)]
  expect layout.neighbor(0, :down) == 2 and layout.neighbor(2, :up) == 0
}

test "closing a window twice changes nothing more" {
  once = grid(2, 2).without(1)
  expect once.without(1).previews == once.previews
}

test "the rules hold as every window is closed in turn" (seed: u32, count: Count) {
  var windows = grouped_desktop(seed, count), rng = random.new(seed)
  var layout = arrange(windows, screen)
  rng.shuffle(edit windows)
  while windows.pop() is some(closed) {
    layout = layout.without(closed.id)
    expect_rules(layout, windows, screen)
  }
}

test "on average, closing moves the previews less than half as far as arranging again" {
  var gentle = 0.0, fresh = 0.0
  for seed in 0..50 {
    windows = desktop(u32(seed), 15)
    layout = arrange(windows, screen)
    gentle += travel(layout, layout.without(0))
    fresh += travel(layout, arrange(windows[1..], screen))
  }

  expect gentle < fresh / 2.0
}

test "layouts can be compared" {
  expect grid(2, 2).without(9) == grid(2, 2) and grid(2, 2).without(1) != grid(2, 2)
}

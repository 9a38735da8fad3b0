import overview { Extent, Options, Rect, Window, arrange }
import random
import ./helpers {
  Count, center_y, desktop, expect_rules, grouped_desktop, high, low, numbered, renumbered, screen,
}

test "no windows make an empty overview" {
  expect arrange([], Rect(0, 0, 0, 0)).previews.is_empty()
  expect arrange([], screen).preview(0) is none
}

test "a lone window that fits stays as it is, with its caption centered below" {
  window = Window { id: 7, frame: Rect(100, 50, 641, 481), caption: Extent(101, 20) }
  preview = arrange([window], screen).previews[0]
  expect preview.frame == window.frame
  expect preview.caption == Rect(370, 537, 101, 20)
}

test "a lone window that fits doesn't move, wherever the area is" (x: i16, y: i16, seed: u32) {
  var rng = random.new(seed)
  frame = Rect(x + rng.below(500), y + rng.below(500), rng.below(501), rng.below(475))
  window = Window { id: 7, frame, caption: Extent(rng.below(frame.width + 1), 20) }
  expect arrange([window], Rect(x, y, 1000, 1000)).previews[0].frame == frame
}

test "moving the windows and the area together moves the overview with them" (
  seed: u32,
  count: Count,
  across: i16,
  down: i16,
) {
  windows = grouped_desktop(seed, count)
  moved = windows.map(window => Window { ..window, frame: shifted(window.frame, across, down) })
  expect arrange(moved, shifted(screen, across, down)).previews.map(preview => preview.frame)
    == arrange(windows, screen).previews.map(preview => shifted(preview.frame, across, down))
}

fn shifted(rect: Rect, across: Int, down: Int) -> Rect {
  Rect(rect.x + across, rect.y + down, rect.width, rect.height)
}

test "a caption that's wider than its window doesn't nudge it" {
  frame = Rect(500, 50, each(100, 101), 80)
  window = Window { id: 7, frame, caption: Extent(each(300, 301), 20) }
  expect arrange([window], screen).previews[0].frame == frame
}

test "a lone window that's too large is shrunk to the area" {
  expect arrange(numbered([Rect(0, 0, 3840, 2160)]), screen).previews[0].frame == screen
}

test "two windows can't share an id" {
  expect arrange(
    numbered([screen, screen]) + [Window { id: 1, frame: screen }],
    screen,
  ) fails :duplicate_id(1)
}

test "a caption that's wider than the area is refused, unless it may be trimmed" {
  windows = [Window { id: 0, frame: screen, caption: Extent(1921, 20) }]
  expect arrange(windows, screen) fails :no_room
  options = Options { trim_captions_to: 200 }
  expect_rules(arrange(windows, screen, options), windows, screen, options)
}

test "windows are only refused when a pixel each is too much" {
  area = Rect(0, 0, 7, 5)
  windows = numbered(List.filled(13, screen))
  expect_rules(arrange(windows[..12], area, Options { gap: 1 }), windows[..12], area)
  expect arrange(windows, area, Options { gap: 1 }) fails :no_room
}

test "an untidy desktop is always arranged by the rules" (seed: u32, count: Count) {
  windows = desktop(seed, count)
  expect_rules(arrange(windows, screen), windows, screen)
}

test "a higher window is never put in a lower row" (seed: u32, count: Count) {
  previews = arrange(desktop(seed, count), screen).previews
  for a in previews {
    expect previews.all(b => a.row >= b.row or center_y(a.window.frame) <= center_y(b.window.frame))
  }
}

test "restacking the windows doesn't change the overview" (seed: u32, count: Count) {
  windows = desktop(seed, count)
  expect arrange(windows.reversed(), screen).previews == arrange(windows, screen).previews
}

test "any input is arranged by the rules, or has no room" (
  drawn: [Window],
  area: Rect,
  options: Options,
) {
  windows = renumbered(drawn)
  layout = arrange(windows, area, options) catch problem {
    expect problem == :no_room

    // Then one-pixel previews can't have fitted in a single row.
    width = windows.sum(window => max(window.caption.width, 1) + options.gap) - options.gap
    expect width > area.width
      or windows.any(window => 1 + options.caption_gap + window.caption.height > area.height)

    return
  }

  expect_rules(layout, windows, area, options)
  if not windows.is_empty() { expect_rules(layout.without(0), windows[1..], area, options) }
}

test "the largest coordinates don't overflow" {
  windows = numbered([Rect(low, low, high, high), Rect(0, 0, high, high), Rect(high, high, 0, 0)])
  area = each(Rect(low, low, high, high), Rect(0, 0, high, high), screen)
  expect_rules(arrange(windows, area), windows, area)
}

// Generated areas are often too small for anything, so this one always has room for a single row.
test "windows of wildly different sizes are arranged by the rules" (seed: u32, count: Count) {
  var rng = random.new(seed)
  windows = List.filled_by(count, id => {
    (x, y) = (any_size(edit rng, 30), any_size(edit rng, 30))
    (width, height) = (any_size(edit rng, 30), any_size(edit rng, 30))
    caption = Extent(any_size(edit rng, 8), any_size(edit rng, 8))
    Window { id, frame: Rect(-x, y, width, height), caption, group: rng.below(count) }
  })

  options = Options { gap: any_size(edit rng, 8), recognizable_size: any_size(edit rng, 30) }
  least_width = windows.sum(window => max(window.caption.width, 1) + options.gap) - options.gap
  area = Rect(0, 0, least_width + any_size(edit rng, 30), 262 + any_size(edit rng, 30))
  expect_rules(arrange(windows, area, options), windows, area, options)
}

fn any_size(edit rng: random.Rng, max_bits: Int) -> Int { rng.below(1 << rng.below(max_bits + 1)) }

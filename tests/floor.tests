// A new overview's longest preview is never under four fifths of the best length.
import overview { Extent, Options, Rect, Window, arrange }
import random
import ./helpers {
  Count, captioned, desktop, expect_rules, grouped_desktop, ids_by_row, inside_margins,
  longest_side, renumbered,
}
import ./model { best_length }

const eight_frames = [
  Rect(400, 0, 900, 1000),
  Rect(200, 0, 800, 600),
  Rect(300, 200, 800, 500),
  Rect(600, 200, 1200, 800),
  Rect(400, 0, 1200, 800),
  Rect(100, 0, 1200, 800),
  Rect(700, 0, 900, 1000),
  Rect(800, 400, 800, 600),
]

const six_frames = [
  Rect(1100, 200, 800, 600),
  Rect(600, 400, 800, 600),
  Rect(600, 100, 800, 500),
  Rect(200, 0, 900, 1000),
  Rect(400, 0, 900, 1000),
  Rect(1000, 400, 800, 500),
]

const four_frames = [
  Rect(300, 500, 800, 500),
  Rect(800, 0, 900, 1000),
  Rect(1100, 0, 800, 500),
  Rect(800, 0, 900, 1000),
]

const twelve_frames = [Rect(0, 30, 1920, 1050); 12]

test "windows in pairs reach the floor" {
  (windows, floor) = each(
    (captioned(eight_frames, 2), 414),
    (captioned(six_frames, 2), 462),
    (captioned(four_frames, 2), 493),
  )

  layout = arrange(windows, inside_margins)
  expect_rules(layout, windows, inside_margins)
  expect longest_side(layout) >= floor
}

test "windows without groups reach the floor too" {
  // Side by side, they allow 1090. One above the other is nearer to home, but only allows 853.
  windows = captioned([Rect(500, 0, 1200, 800), Rect(600, 500, 800, 500)])
  expect longest_side(arrange(windows, inside_margins)) >= 872
}

test "the floor is exactly four fifths, and isn't rounded down" {
  // One above the other, these are nearer to home. Side by side, they allow the best length.
  windows = captioned([Rect(500, 0, 1200, 800), Rect(600, 500, 800, 500)])
  (width, height, best, expected) = each(
    (1799, 999, 1065, 852),  // Exactly four fifths is enough.
    (1801, 1000, 1066, 853),
    (1802, 1000, 1067, 1067),  // 853 would be under 853.6.
  )

  room = Rect(40, 40, width, height)
  expect best_length(windows, room, Options {}) == best
  expect longest_side(arrange(windows, room)) == expected
}

test "four pairs take two rows of four, with each pair in one row" {
  rows = ids_by_row(arrange(captioned(eight_frames, 2), inside_margins))
  expect rows.map(row => row.sorted()) == [[1, 2, 5, 6], [3, 4, 7, 8]]
}

test "the floor doesn't cut a group that can stay whole above it" {
  // A row for each group gives 462, and the floor is 493. Two rows of two would give 616.
  frames = [
    Rect(800, 0, 900, 1000),
    Rect(100, 500, 800, 500),
    Rect(900, 0, 900, 1000),
    Rect(400, 0, 900, 1000),
  ]

  layout = arrange(captioned(frames, 3), inside_margins)
  expect ids_by_row(layout) == [[2, 4, 1, 3]]
  expect longest_side(layout) == 504
}

test "a row for each group is preferred to larger previews, above the floor" {
  layout = arrange(captioned(twelve_frames, 3), inside_margins)
  expect ids_by_row(layout) == [[1, 2, 3], [4, 5, 6], [7, 8, 9], [10, 11, 12]]
  expect layout.previews.all(preview => preview.frame.extent() == Extent(377, 206))
}

test "the floor doesn't disturb windows without groups that reach it" {
  layout = arrange(captioned(eight_frames), inside_margins)
  expect ids_by_row(layout) == [[2, 6, 3, 5], [1, 7, 4, 8]]
  expect layout.preview(6)?.frame == Rect(417, 121, 530, 353)
}

test "the model agrees with best lengths that were worked out elsewhere" {
  expect best_length(captioned(eight_frames, 2), inside_margins, Options {}) == 517
  expect best_length(captioned(six_frames, 2), inside_margins, Options {}) == 577
  expect best_length(captioned(four_frames, 2), inside_margins, Options {}) == 616
  expect best_length(captioned(twelve_frames, 3), inside_margins, Options {}) == 442
}

// Windows are refused only if no rows fit, and otherwise they're arranged at the floor or above.
fn expect_floor(windows: [Window], room: Rect, options: Options) {
  best = best_length(windows, room, options)
  layout = arrange(windows, room, options) catch problem {
    expect problem == :no_room and best is none
    return
  }

  expect_rules(layout, windows, room, options)
  expect best is some(length) and 4 * length <= 5 * longest_side(layout) <= 5 * length
}

// Up to 16 windows of everyday sizes, which belong to a few applications.
fn office(edit rng: random.Rng) -> List<Window> {
  sizes = [(900, 1000), (800, 600), (800, 500), (1200, 800), (1920, 1050), (300, 200)]
  applications = 1 + rng.below(6)
  List.filled_by(1 + rng.below(16), id => {
    (width, height) = sizes[rng.below(sizes.size)]
    frame = Rect(rng.below(1921 - width), rng.below(1081 - height), width, height)
    Window { id, frame, caption: Extent(150, 20), group: rng.below(applications) }
  })
}

test "an everyday desktop reaches the floor" (seed: u32) {
  var rng = random.new(seed)
  for _ in 0..5 { expect_floor(office(edit rng), inside_margins, Options {}) }
}

test "an untidy desktop reaches the floor in any area, with or without groups" (
  seed: u32,
  count: Count,
) {
  var rng = random.new(seed)
  room = Rect(0, 0, rng.below(3000), rng.below(2000))
  options = Options {
    gap: rng.below(50),
    caption_gap: rng.below(20),
    recognizable_size: rng.below(400),
    trim_captions_to: if rng.below(2) == 0 { rng.below(200) } else { none },
  }

  expect_floor(desktop(seed, count), room, options)
  expect_floor(grouped_desktop(seed, count), room, options)
}

test "any input reaches the floor, or has no rows that fit" (
  drawn: [Window],
  room: Rect,
  options: Options,
) {
  expect_floor(renumbered(drawn), room, options)
}

test "windows with no size have a best length of nothing, and still fit" {
  windows = captioned([Rect(5, 5, 0, 0); 4], each(2, none))
  expect best_length(windows, inside_margins, Options {}) == 0
  expect_floor(windows, inside_margins, Options {})
}

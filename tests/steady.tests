// Any mix of openings, changes and closes.
import overview { Extent, Layout, Options, Rect, Update, Window, arrange }
import random
import ./helpers {
  draw_small_area, draw_small_options, expect_rules, high, ids_by_row, longest_side, low,
  not_afresh,
}
import ./model { best_length, life_size }
import ./steady_model { Scale, Spot, home, middle, scale_of_new, spots }

fn open_or_change(layout: Layout, window: Window) -> Update {
  if layout.preview(window.id) is none {
    layout.with_opened(window)
  } else {
    layout.with_changed(window)
  }
}

fn windows_with(layout: Layout, window: Window) -> List<Window> {
  layout.previews.map(preview => preview.window).filter(other => other.id != window.id) + [window]
}

// Sizes are small, so that the model can try every pixel, and centers often tie.
fn draw_window(edit rng: random.Rng, id: Int, largest: Int) -> Window {
  (width, height) = (rng.below(largest), rng.below(largest))
  x = if rng.below(2) == 0 { 30 * rng.below(4) - width / 2 } else { rng.below(150) - 20 }
  Window {
    id,
    frame: Rect(x, rng.below(100) - 20, width, height),
    caption: if rng.below(3) == 0 { Extent(rng.below(70), rng.below(6)) } else { Extent(0, 0) },
    group: if rng.below(2) == 0 { rng.below(2) } else { none },
  }
}

test "each step does what the model says" (seed: u32) {
  var rng = random.new(seed)
  area = draw_small_area(edit rng)
  options = draw_small_options(edit rng)
  largest = 10 + rng.below(120)
  first = List.filled_by(rng.below(6), id => draw_window(edit rng, id, largest))
  var layout = arrange(first, area, options) catch _ { arrange([], area, options) }
  var scale = scale_of_new(layout, options)
  for _ in 0..25 {
    window = draw_window(edit rng, rng.below(10), if rng.below(8) == 0 { 200 } else { largest })
    if rng.below(4) == 0 {
      layout = layout.without(window.id)
    } else {
      (layout, scale) = expect_step(layout, scale, window, options)
    }
  }
}

// Returns the layout and the scale that follow.
fn expect_step(before: Layout, scale: Scale, window: Window, options: Options) -> (Layout, Scale) {
  (windows, area) = (windows_with(before, window), before.area)
  possible = spots(before, window)
  highest = scale.and_lower(windows)
    .first_where(each => { possible.any(spot => spot.fits(each, area, options)) })

  floor = 4 * (best_length(windows, area, options) else 0)

  // The floor binds a fall in scale, and any change to an overview that wasn't under it.
  is_bound = before.preview(window.id) is not none and is_at_floor(before, options)
  if not before.previews.is_empty()
      and highest is some(next)
      and ((next == scale and not is_bound) or 5 * next.long_side(life_size(windows)) >= floor) {
    after = not_afresh(open_or_change(before, window))
    expect_rules(after, windows, area, options)
    expect after.previews.all(each => each.frame.extent() == next.picture(each.window))
    expect_centered_rows(after)
    expect_short_moves(before, after, window, if next == scale { 0 } else { 1 })

    var fitting = possible.filter(spot => spot.fits(next, area, options))
    if fitting.any(spot => spot.is_with_group()) { fitting.retain(spot => spot.is_with_group()) }

    expect fitting.any(spot => spot.rows.map(row => row.map(each => each.id)) == ids_by_row(after))
    if next == scale {
      expect_least_moves(before, after, window, fitting, scale, options)
    }

    return (after, next)
  }

  fresh = arrange(windows, area, options) catch _ {
    expect open_or_change(before, window) fails :no_room
    return (before, scale)
  }

  expect open_or_change(before, window) == Update { layout: fresh, is_afresh: true }
  (fresh, scale_of_new(fresh, options))
}

fn is_at_floor(layout: Layout, options: Options) -> Bool {
  windows = layout.previews.map(preview => preview.window)
  5 * longest_side(layout) >= 4 * (best_length(windows, layout.area, options) else 0)
}

fn expect_centered_rows(layout: Layout) {
  for row in layout.previews.chunks_by(preview => preview.row) {
    centers = row.map(each => 2 * each.bounds.y + each.bounds.height)
    expect centers.all(a => centers.all(b => a - b <= 1))
  }
}

// As previews shrink, their centers may be rounded by a pixel.
fn expect_short_moves(before: Layout, after: Layout, window: Window, rounding: Int) {
  placed = after.preview(window.id) else panic("it's open")
  for now in after.previews.filter(each => each.window.id != window.id) {
    was = before.preview(now.window.id) else panic("it was open")
    expect now.frame.width <= was.frame.width and now.frame.height <= was.frame.height
    (from, to) = (middle(was.bounds), middle(now.bounds))
    across = if now.row == placed.row { placed.bounds.width + after.gap } else { 0 }
    expect (to.0 - from.0).abs() <= across
    expect (to.1 - from.1).abs() <= placed.bounds.height + after.gap + rounding
  }
}

fn expect_least_moves(
  before: Layout,
  after: Layout,
  window: Window,
  fitting: [Spot],
  scale: Scale,
  options: Options,
) {
  target = match before.preview(window.id) {
    some(was) => middle(was.frame)
    none => home(window, windows_with(before, window), before.area)
  }

  var slid = 0
  for was in before.previews.filter(each => each.window.id != window.id) {
    now = after.preview(was.window.id) else panic("it's still open")
    slid += (now.frame.x - was.frame.x).abs() + (now.frame.y - was.frame.y).abs()
  }

  (x, y) = middle(after.preview(window.id)?.frame else panic("it's open"))
  expect fitting.map(spot => spot.least_moves(before, scale, options, target)).min()
    == (slid, (x - target.0).pow(2) + (y - target.1).pow(2))
}

type Id = Int where 0 <= it <= 4
type Step = show(Id, Window) | close(Id)

test "any input keeps the rules, or has no room" (steps: [Step], area: Rect, options: Options) {
  var layout = arrange([], area, options)
  for step in steps {
    match step {
      :close(id) => layout = layout.without(id)
      :show(id, drawn) => {
        window = Window { ..drawn, id }
        windows = windows_with(layout, window)
        update = open_or_change(layout, window) catch _ {
          expect arrange(windows, area, options) fails :no_room
          continue
        }

        layout = update.layout
        expect_rules(layout, windows, area, options)
      }
    }
  }
}

test "the largest coordinates don't overflow" {
  frames = [Rect(low, low, high, high), Rect(0, 0, high, high), Rect(high, high, 0, 0)]
  area = each(Rect(low, low, high, high), Rect(0, 0, high, high))
  options = Options { gap: each(0, high / 4) }
  var layout = arrange([], area, options)
  for step in 0..8 {
    window = Window { id: step % 4, frame: frames[step % 3] }
    windows = windows_with(layout, window)
    layout = open_or_change(layout, window).layout
    expect_rules(layout, windows, area, options)
  }
}

// Spreads overlapping windows into scaled, separate previews that fill a screen while staying near
// where the person remembers them.

pub module

// An overview is drawn by a desktop's shell, which mustn't crash or hang.
must not panic
must terminate

import ./src/board { Target }
import ./src/closing { close_up }
import ./src/enlarging { Selection }
import ./src/enlarging_rules {
  fits_among, has_length, has_room_to_grow, is_centered_on, is_enlargement, is_hemmed_in,
}
import ./src/floor { Step, floor_forbids }
import ./src/geometry
import ./src/homes { Homes }
import ./src/input
import ./src/neighbors
import ./src/preview as placed
import ./src/rules {
  fit_in_one_row, has_distinct_ids, is_captioned, is_gentle_removal, is_in_reading_order, is_inside,
  is_nearest_in_row, is_next_toward, is_shared_id, lies_toward, skips_no_row,
}
import ./src/scaling { Scaling }
import ./src/search { best_previews }
import ./src/size_rules { can_fit, is_to_scale, long_side_of, reaches_floor }
import ./src/spots {
  is_new_among, lift_out, lifting_hides_nothing, spot_for_change, spots_for_newcomer,
  taking_inserts,
}
import ./src/steady { Arrival, Settled }
import ./src/steady_rules { is_insertion, keeps_rows, only_slides }

pub type Coordinate = geometry.Coordinate
pub type Length = geometry.Length
pub type Extent = geometry.Extent
pub type Rect = geometry.Rect
pub type Window = input.Window
pub type Options = input.Options
pub type Preview = placed.Preview
pub type Direction = neighbors.Direction

// A number of pixels to enlarge a preview by.
pub type Growth = Int where it >= 0

pub type Problem = duplicate_id(Int) | no_room

Problem is Shown {
  fn text(self) -> Text {
    match self {
      :duplicate_id(id) => "two windows have the id {id}"
      :no_room => "the captions and gaps leave no room for the previews"
    }
  }
}

// An overview. Its previews are in reading order: row by row, and from left to right.
pub type Layout {
  pub readonly previews: List<Preview>,
  pub readonly area: Rect,
  // The options' gap, for callers to read.
  pub readonly gap: Length,
  options: Options,
  scaling: Scaling,
}
  // No window is shown twice.
  claim has_distinct_ids(@previews.map(preview => preview.window))
  // Previews and their captions are a gap apart, and a row keeps the order of its windows' centers.
  claim is_in_reading_order(@previews, @gap)
  // Nothing is drawn outside the area.
  claim every preview in @previews { is_inside(preview.bounds, @area) }
  // Rows are numbered from 0, with none skipped.
  claim skips_no_row(@previews)
  // Every caption has its room, and every preview is drawn at the overview's scale.
  claim @gap == @options.gap and every preview in @previews { is_captioned(preview, @options) }
  claim @scaling.scale(@options).covers(@previews)

Layout is Equal

// An overview after a window has opened or changed.
pub data Update {
  layout: Layout,
  // Whether it's a new overview, in which any preview may have gone anywhere.
  is_afresh: Bool,
}

// Gives each window a preview inside the area. The order of the windows doesn't matter.
pub fn arrange(windows: [Window], area: Rect, options: Options = Options {}) -> Layout
    fails Problem {
  // Every window gets exactly one preview.
  claim if succeeds {
    is_permutation(result.previews.map(preview => preview.window), windows)
  }

  // Windows are refused exactly when no cut into rows fits, even with a pixel for each preview.
  claim (fails :no_room)
    == (has_distinct_ids(windows)
      and not windows.is_empty()
      and not can_fit(windows, area, options, 1))

  // However that's worked out, nobody is left without an overview when a single row would do.
  claim if has_distinct_ids(windows) and fit_in_one_row(windows, area, options) { succeeds }

  // The longest preview is at least four fifths of the best length.
  claim if succeeds { reaches_floor(result.previews, windows, area, options) }

  // All windows shrink by one factor, except that a small one stops at the recognizable size.
  claim if succeeds { is_to_scale(result.previews, windows, options) }

  // Every caption has room for its text, unless the options trim it.
  claim if succeeds {
    result.previews.all(preview => is_captioned(preview, options))
  }

  claim if succeeds { result.area == area and result.options == options }
  claim (fails :duplicate_id(_)) == not has_distinct_ids(windows)
  claim if fails :duplicate_id(id) { is_shared_id(id, windows) }
  claim terminates

  if repeated_id(windows) is some(id) { fail :duplicate_id(id) }
  previews = best_previews(windows, area, options) else fail :no_room
  Layout { previews, area, gap: options.gap, options, scaling: Scaling(windows, previews, options) }
}

// Returns the preview of the window with this id.
pub fn Layout.preview(self, id: Int) -> Preview? {
  claim (result is none) == @previews.all(preview => preview.window.id != id)
  claim if result is some(found) { found.window.id == id and @previews.has(found) }

  @previews[try @position(id)]
}

// Returns this window's preview with its longer side grown by that many pixels, around its center.
// It slides to stay inside the area and off the others, and stops growing when it's hemmed in or at
// life size.
pub fn Layout.enlarged(self, id: Int, pixels: Growth) -> Preview? {
  claim (result is none) == @previews.all(preview => preview.window.id != id)

  // It covers the ordinary preview, and is inside the area and off the others.
  claim if result is some(now) and @position(id) is some(at) {
    is_enlargement(now, @previews[at])
      and is_inside(now.bounds, @area)
      and fits_among(now, @previews, at)
  }

  // It grows by at most the pixels, and is rounded like any preview.
  claim if result is some(now) and @preview(id) is some(was) {
    has_length(now, long_side_of(now.frame))
      and long_side_of(now.frame) <= long_side_of(was.frame) + pixels
  }

  // It only has fewer if it's hemmed in, or at life size.
  claim if result is some(now) and @position(id) is some(at) {
    has_length(now, long_side_of(@previews[at].frame) + pixels)
      or is_hemmed_in(now, @previews, at, @area)
  }

  claim if result is some(now) and @preview(id) is some(was) and pixels == 0 {
    now.frame == was.frame and now.caption == was.caption
  }

  // If the gap has room for them, it grows by all of them, and is centered.
  claim if result is some(now)
      and @preview(id) is some(was)
      and has_room_to_grow(was, pixels, @area, @gap) {
    has_length(now, long_side_of(was.frame) + pixels) and is_centered_on(now.frame, was.frame)
  }

  Selection(@previews, try @position(id), @area).enlarge(pixels)
}

// Returns the id that an arrow key leads to. Left and right stay in the row, and up and down go to
// the nearest center in the next row, or the left one of two. Returns none at an edge, or if no
// window has this id.
pub fn Layout.neighbor(self, id: Int, direction: Direction) -> Int? {
  // It only stops if there's nothing that way.
  claim every at, here in @previews {
    every to in 0..@previews.size {
      if here.window.id == id and lies_toward(@previews, at, to, direction) { result is not none }
    }
  }

  // It goes the way that it points, and skips neither a preview in the row nor a row.
  claim if result is some(next) {
    @position(id) is some(at)
      and @position(next) is some(to)
      and is_next_toward(@previews, at, to, direction)
  }

  // Up and down go to the nearest center, and a tie goes to the left.
  claim if result is some(next) and direction is :up | :down {
    @position(id) is some(at)
      and @position(next) is some(to)
      and is_nearest_in_row(@previews, at, to)
  }

  @previews[try neighbors.step(@previews, try @position(id), direction)].window.id
}

// Returns the layout after a window is closed. The other previews slide together to close the hole,
// and keep their sizes, rows and order. To let them grow and fill the area, call `arrange` again.
pub fn Layout.without(self, id: Int) -> Layout {
  claim result.area == @area and result.options == @options and result.scaling == @scaling
  claim match @position(id) {
    some(at) => is_gentle_removal(@previews, at, result.previews, @gap)
    none => result.previews == @previews
  }

  closed = @position(id) else return self
  Layout { ..self, previews: close_up(@previews, closed, @gap) }
}

// Returns the layout after a window opens. It's drawn at the overview's scale, and the other
// previews slide as little as they can to make room for it. If there's none, they all shrink.
pub fn Layout.with_opened(self, window: Window) -> Update fails Problem {
  spec now_open = @previews.map(preview => preview.window) + [window]

  // Unless it's arranged afresh, the others are left in their order and rows.
  claim if succeeds and not result.is_afresh {
    result.layout.is_steady(self, @previews, window, now_open)
  }

  claim if succeeds and result.is_afresh { result.layout == arrange(now_open, @area, @options) }
  claim if succeeds and @previews.is_empty() { result.is_afresh }

  // It's only refused if a new overview would be too.
  claim if fails :no_room { not can_fit(now_open, @area, @options, 1) }
  claim (fails :duplicate_id(_)) == @previews.any(preview => preview.window.id == window.id)
  claim if fails :duplicate_id(id) { id == window.id }

  if @position(window.id) is not none { fail :duplicate_id(window.id) }
  windows = @windows() + [window]
  if @previews.is_empty() { return @afresh(windows) }
  homes = Homes(windows, @area)
  target = Target { x: homes.x(window), y: homes.y(window) }
  spots = spots_for_newcomer(@previews, window)
  arrival = Arrival { window, spots, target, area: @area, options: @options }
  @steady_or_afresh(:opening, @settle(arrival, @previews, windows), windows)
}

// Returns the layout after a window gets a new rectangle, caption or group. It stays in its row,
// and room is made as for an opening, unless that would take the overview under four fifths of the
// best length. Then it's arranged afresh. If no window has its id, nothing changes.
pub fn Layout.with_changed(self, window: Window) -> Update fails Problem {
  spec was_open = @previews.map(each => each.window)
  spec now_open =
    @previews.map(each => if each.window.id == window.id { window } else { each.window })

  // Unless it's arranged afresh, the others are left in their order, and every preview in its row.
  claim if succeeds and not result.is_afresh and @position(window.id) is some(at) {
    result.layout.is_steady(self, @previews.without(at), window, now_open)
      and result.layout.position(window.id) is some(to)
      and keeps_rows(@previews, at, result.layout.previews, to)
  }

  // It never takes an overview from four fifths of the best length, or more, to under it.
  claim if succeeds and reaches_floor(@previews, was_open, @area, @options) {
    reaches_floor(result.layout.previews, now_open, @area, @options)
  }

  claim if succeeds and result.is_afresh { result.layout == arrange(now_open, @area, @options) }
  claim if @previews.all(each => each.window.id != window.id or each.window == window) {
    succeeds and not result.is_afresh and result.layout == self
  }

  // It's only refused if a new overview would be too.
  claim if fails {
    (fails :no_room) and not can_fit(now_open, @area, @options, 1)
  }

  at = @position(window.id) else return Update { layout: self, is_afresh: false }
  if @previews[at].window == window { return Update { layout: self, is_afresh: false } }
  var windows = @windows()
  windows[at] = window
  was = @previews[at].frame
  target = Target { x: was.x + was.width / 2, y: was.y + was.height / 2 }
  others = lift_out(@previews, at)
  spots = [spot_for_change(@previews, at, window)]
  prove windows == now_open
  proof lifting_hides_nothing(@previews, at, others, window, @gap)
  arrival = Arrival { window, spots, target, area: @area, options: @options }
  settled = @settle(arrival, others, windows)
  @steady_or_afresh(:change, settled, windows)
}

// Whether this is `before` with a preview of the window among the others. Either the scale holds
// and they only slide a little, or it falls, but not to under four fifths of the best length.
spec fn Layout.is_steady(
  self,
  before: Layout,
  others: [Preview],
  window: Window,
  now_open: [Window],
) -> Bool {
  @area == before.area
    and @options == before.options
    and @scaling.is_at_most(before.scaling)
    and any to in 0..@previews.size {
      is_insertion(others, window, @previews, to)
        and if @scaling == before.scaling {
          only_slides(others, @previews, to, @gap)
        } else {
          reaches_floor(@previews, now_open, @area, @options)
        }
    }
}

// Makes room for the arrival among the others, if it can. `windows` are all that are now open.
fn Layout.settle(self, arrival: Arrival, others: [Preview], windows: [Window]) -> Layout? {
  proved require arrival.area == @area and arrival.options == @options
  proved require arrival.is_among(others, @scaling)
  proved require is_new_among(others, arrival.window)
  claim if result is some(layout) {
    (not layout.may_follow(self, windows)
        or layout.is_steady(self, others, arrival.window, windows))
      and any spot in arrival.spots { spot.is_taken(others, arrival.window, layout.previews) }
  }

  Settled { previews, scaling } = try arrival.settle(others, @scaling, windows)
  prove every spot in arrival.spots {
    if spot.is_taken(others, arrival.window, previews) {
      has_distinct_ids(previews.map(each => each.window))
        and is_insertion(others, arrival.window, previews, spot.at)
    }
  } by {
    taking_inserts(spot, others, arrival.window, previews)
  }

  Layout { ..self, previews, scaling }
}

// Whether the scale has held, or else the longest preview is still at the floor.
spec fn Layout.may_follow(self, before: Layout, windows: [Window]) -> Bool {
  @scaling == before.scaling or reaches_floor(@previews, windows, before.area, before.options)
}

// Keeps the settled layout, or arranges afresh if there's none or the floor forbids it.
fn Layout.steady_or_afresh(self, step: Step, take settled: Layout?, windows: [Window]) -> Update
    fails Problem {
  spec was_at_floor = reaches_floor(@previews, @previews.map(each => each.window), @area, @options)

  proved require has_distinct_ids(windows) and not windows.is_empty() and not @previews.is_empty()
  claim if succeeds and not result.is_afresh {
    result.layout == old settled and result.layout.may_follow(self, windows)
  }

  claim if succeeds and result.is_afresh { result.layout == arrange(windows, @area, @options) }
  claim if succeeds and (result.is_afresh or (step is :change and was_at_floor)) {
    reaches_floor(result.layout.previews, windows, @area, @options)
  }

  claim if fails {
    (fails :no_room) and not can_fit(windows, @area, @options, 1)
  }

  layout = settled else return @afresh(windows)
  taken: Step = if layout.scaling == @scaling { step } else { :fall }
  if floor_forbids(taken, @previews, layout.previews, windows, @area, @options) {
    return @afresh(windows)
  }

  Update { layout, is_afresh: false }
}

fn Layout.afresh(self, windows: [Window]) -> Update fails Problem {
  Update { layout: arrange(windows, @area, @options), is_afresh: true }
}

fn Layout.windows(self) -> List<Window> { @previews.map(preview => preview.window) }

fn Layout.position(self, id: Int) -> Size? {
  claim if result is some(at) { at < @previews.size }
  claim every at, preview in @previews { (result == at) == (preview.window.id == id) }

  try @previews.find_where(preview => preview.window.id == id)
}

fn repeated_id(windows: [Window]) -> Int? {
  claim (result is none) == has_distinct_ids(windows)
  claim if result is some(id) { is_shared_id(id, windows) }

  var seen = Set<Int>()
  for at, window in windows {
    invariant every id: Int {
      seen.has(id) == any i in 0..at { windows[i].id == id }
    }

    if seen.has(window.id) { return window.id }
    seen.add(window.id)
  }

  none
}

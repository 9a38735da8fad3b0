// Gives one window a preview in an overview that's already up, and disturbs the others as little as
// it can.
import ./bisection { Bisection }
import ./board { Board, Target }
import ./geometry { Rect, doubled_center_y }
import ./input { Options, Window }
import ./preview { Preview, preview_at }
import ./scaling { Scaling }
import ./search { meets_floor }
import ./spots { Spot, row_edges }
import ./tile { Sizer, Tile }

// A window that needs a preview at one of these spots among the others.
pub data Arrival {
  window: Window,
  others: [Preview],
  spots: [Spot],
  target: Target,
  area: Rect,
  options: Options,
}

pub data Settled { previews: List<Preview>, scaling: Scaling }

// `windows` are all that are now open. Returns none if they have to be arranged afresh.
pub fn Arrival.settle(self, scaling: Scaling, windows: [Window]) -> Settled? {
  if @place(@others, scaling) is some(previews) { return Settled { previews, scaling } }
  lower = @highest_below(scaling, windows)
  previews = try @place(shrunk(@others, lower, @options), lower)
  if not meets_floor(previews, windows, @area, @options) { return none }
  Settled { previews, scaling: lower }
}

fn Arrival.place(self, others: [Preview], scaling: Scaling) -> List<Preview>? {
  Board(others, @area, @options.gap).place(scaling.tile(@window, @options), @spots, @target)
}

// The highest scale that leaves room for the window, or else the lowest of all.
fn Arrival.highest_below(self, scaling: Scaling, windows: [Window]) -> Scaling {
  longest = Sizer(windows, @options).life_size
  var search = Bisection(scaling.length_of(longest, @options))
  while search.next() is some(length) {
    decreases search.high - search.low

    lower = scaling.lowered(longest, length)
    others = shrunk(@others, lower, @options)
    board = Board(others, @area, @options.gap)
    search.record(length, board.has_room(lower.tile(@window, @options), @spots, @target))
  }

  scaling.lowered(longest, search.low)
}

// Draws the previews at a lower scale, each around the center that it had.
fn shrunk(previews: [Preview], scaling: Scaling, options: Options) -> List<Preview> {
  edges = row_edges(previews)
  centers = List.filled_by(edges.size - 1, row => {
    previews[edges[row]..edges[row + 1]].map(each => doubled_center_y(each.bounds)).max() else never
  })

  previews.map(preview => {
    is_high = doubled_center_y(preview.bounds) < centers[preview.row]
    centered_on(preview, scaling.tile(preview.window, options), is_high)
  })
}

// A preview that's half a pixel higher than others in its row is rounded down the screen, so that
// the row's centers don't drift apart.
fn centered_on(preview: Preview, tile: Tile, is_high: Bool) -> Preview {
  Rect { x, y, width, height } = preview.bounds
  inset = (height - tile.height + if is_high { 1 } else { 0 }) / 2
  preview_at(tile, preview.row, x + width / 2 - tile.width / 2, y + inset)
}

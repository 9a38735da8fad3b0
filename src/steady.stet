// Gives one window a preview in an overview that's already up, and disturbs the others as little as
// it can.
part proofs/steady

import ./bisection { Bisection }
import ./board { Board, Target }
import ./geometry { Rect, doubled_center_y }
import ./input { Options, Window }
import ./preview { Preview, preview_at }
import ./rules { is_captioned, is_inside, is_laid_out }
import ./scaling { Scaling, life_size_of, nothing_grows }
import ./spots { Spot, row_edges }
import ./steady_rules { is_no_larger, only_slides }

// A window that needs a preview at one of these spots. The other previews are passed to each
// method, since they change with the scale and none of this does.
pub data Arrival { window: Window, spots: [Spot], target: Target, area: Rect, options: Options }

pub data Settled { previews: List<Preview>, scaling: Scaling }

// `windows` are all that are now open. Returns none if there's no room at any scale.
pub fn Arrival.settle(self, others: [Preview], scaling: Scaling, windows: [Window]) -> Settled? {
  proved require @is_among(others, scaling)
  claim if result is some(settled) {
    settled.scaling.is_at_most(scaling)
      and is_drawn(settled.previews, settled.scaling, @area, @options)
      and any spot in @spots {
        spot.is_taken(others, @window, settled.previews)
          and (settled.scaling != scaling
            or only_slides(others, settled.previews, spot.at, @options.gap))
      }
  }

  if @place(others, scaling) is some(previews) { return Settled { previews, scaling } }
  lower = @highest_below(others, scaling, windows)
  if lower == scaling { return none }  // The scale was already the lowest.
  previews = try @place(@shrunk(others, proof_only(scaling), lower), lower)
  Settled { previews, scaling: lower }
}

fn Arrival.place(self, others: [Preview], scaling: Scaling) -> List<Preview>? {
  proved require @is_among(others, scaling)
  claim if result is some(after) {
    is_drawn(after, scaling, @area, @options) and any spot in @spots {
      spot.is_taken(others, @window, after) and only_slides(others, after, spot.at, @options.gap)
    }
  }

  Board(others, @area, @options.gap).place(scaling.tile(@window, @options), @spots, @target)
}

// The highest scale that leaves room for the window, or else the lowest of all.
fn Arrival.highest_below(self, others: [Preview], scaling: Scaling, windows: [Window]) -> Scaling {
  proved require @is_among(others, scaling)
  claim result.is_at_most(scaling)

  longest = life_size_of(windows)
  var search = Bisection(scaling.long_side(longest))
  while search.next() is some(length) {
    decreases search.high - search.low

    lower = scaling.lowered(longest, length)
    smaller = @shrunk(others, proof_only(scaling), lower)
    board = Board(smaller, @area, @options.gap)
    search.record(length, board.has_room(lower.tile(@window, @options), @spots, @target))
  }

  scaling.lowered(longest, search.low)
}

// Draws the others at a lower scale, each around the center that it had.
fn Arrival.shrunk(
  self,
  others: [Preview],
  scaling: ProofOnly<Scaling>,
  lower: Scaling,
) -> List<Preview> {
  proved require @is_among(others, scaling) and lower.is_at_most(scaling)
  claim result.size == others.size
    and every i, now in result { is_shrunk(now, others[i], lower, @options) }
  claim @is_among(result, lower)

  edges = row_edges(others)
  centers = List.filled_by(edges.size - 1, row => {
    others[edges[row]..edges[row + 1]].map(each => doubled_center_y(each.bounds)).max() else never
  })

  others.map(preview => {
    is_high = doubled_center_y(preview.bounds) < centers[preview.row]
    shrunk_around_center(preview, scaling, lower, @options, is_high)
  })
}

// A preview that's half a pixel higher than others in its row is rounded down the screen, so that
// the row's centers don't drift apart.
fn shrunk_around_center(
  preview: Preview,
  scaling: ProofOnly<Scaling>,
  lower: Scaling,
  options: Options,
  is_high: Bool,
) -> Preview {
  proved require is_drawn_at(preview, scaling, options) and lower.is_at_most(scaling)
  claim is_shrunk(result, preview, lower, options)

  tile = lower.tile(preview.window, options)
  proof nothing_grows(lower, scaling, options, preview.window.frame)
  Rect { x, y, width, height } = preview.bounds
  prove tile.width <= width and tile.height <= height
  inset = (height - tile.height + if is_high { 1 } else { 0 }) / 2
  preview_at(tile, preview.row, x + width / 2 - tile.width / 2, y + inset)
}

// Fits one more preview among those that are there, without resizing them.
part proofs/board

import ./geometry { Length, Rect, doubled_center_y }
import ./homes { Home }
import ./input { share_a_group }
import ./preview { Preview, preview_at }
import ./rules { is_laid_out, row_count }
import ./spots { Spot, row_edges }
import ./steady_rules { only_slides }
import ./tile { Tile }
import ./track { Parting, Position, Span, Track }

// Where the new preview's center would best be.
pub data Target { x: Home, y: Home }

// `rows` has a span for each row, from the top down.
pub type Board {
  pub readonly previews: [Preview],
  pub readonly area: Rect,
  pub readonly gap: Length,
  rows: Track,
}
  claim is_laid_out(@previews, @area, @gap) and is_track_of_rows(@rows, @previews, @area, @gap)

// How the spot's row parts for a tile, and how the rows do.
type Fit { row: Track, across: Parting, down: Parting }

pub fn Board.new(previews: [Preview], area: Rect, gap: Length) -> Board {
  proved require is_laid_out(previews, area, gap)
  claim result.previews == previews and result.area == area and result.gap == gap

  edges = row_edges(previews)
  spans = List.filled_by(edges.size - 1, row => span_of_row(previews[edges[row]..edges[row + 1]]))
  prove every row in 0..edges.size { spans[..row].sum(span => span.count) == edges[row] }
  Board { previews, area, gap, rows: Track(spans, area.y, area.bottom(), gap) }
}

fn span_of_row(row: [Preview]) -> Span {
  proved require not row.is_empty()
  claim result.count == row.size
  claim every preview in row {
    result.start <= preview.bounds.y and preview.bounds.bottom() <= result.end
  }

  claim any preview in row { preview.bounds.y == result.start }
  claim any preview in row { preview.bounds.bottom() == result.end }

  var top = row[0].bounds.y, bottom = row[0].bounds.bottom()
  for preview in row {
    top = min(top, preview.bounds.y)
    bottom = max(bottom, preview.bounds.bottom())
  }

  Span { start: top, end: bottom, count: row.size }
}

pub fn Board.has_room(self, tile: Tile, spots: [Spot], target: Target) -> Bool {
  proved require every spot in spots { spot.suits(@previews, tile.window) }

  spots.any(spot => @fit(tile, spot, target) is not none)
}

// Returns all of the previews, with the tile's at the best of these spots, or the first of those
// that tie. Returns none if it fits at none of them.
pub fn Board.place(self, tile: Tile, spots: [Spot], target: Target) -> List<Preview>? {
  proved require every spot in spots { spot.suits(@previews, tile.window) }
  claim if result is some(after) {
    any spot in spots { @becomes(after, tile, spot) }
  }

  ranks = spots.map(spot => @rank(tile, spot, target))
  spot = spots[try ranks.find_min_by(rank => (rank is none, rank else (true, 0, 0)))]
  @with_tile(tile, spot, try @fit(tile, spot, target))
}

// Lower is better: a row with the window's group, then the least sliding, and then the nearest.
fn Board.rank(self, tile: Tile, spot: Spot, target: Target) -> (Bool, i128, i128)? {
  proved require spot.suits(@previews, tile.window)

  Fit { across, down, .. } = try @fit(tile, spot, target)
  members = @previews[spot.start..spot.end]
  (off_x, off_y) = (i128(across.start - target.left(tile)), i128(down.start - target.top(tile)))
  (
    not members.any(other => share_a_group(other.window, tile.window)),
    across.cost + down.cost,
    off_x * off_x + off_y * off_y,
  )
}

fn Target.left(self, tile: Tile) -> Int { @x - tile.picture.width / 2 - tile.indent() }
fn Target.top(self, tile: Tile) -> Int { @y - tile.picture.height / 2 }

fn Board.fit(self, tile: Tile, spot: Spot, target: Target) -> Fit? {
  proved require spot.suits(@previews, tile.window)
  claim if result is some(fit) { @is_fit(fit, tile, spot) }

  members = @previews[spot.start..spot.end]
  spans = members.map(each => Span { start: each.bounds.x, end: each.bounds.right(), count: 1 })
  row = Track(spans, @area.x, @area.right(), @gap)
  across = try row.insert(spot.at - spot.start, tile.width, target.left(tile))
  height = try Length.of(tile.height)
  down = if spot.is_new_row() {
    try @rows.insert(spot.row, height, target.top(tile))
  } else {
    try @centered_in_row(spot, height, target.top(tile))
  }

  Fit { row, across, down }
}

// A row's centers are all within half a pixel of each other. That can leave two tops to choose
// from, and the wrong one would move the row for nothing.
fn Board.centered_in_row(self, spot: Spot, height: Length, wanted_top: Position) -> Parting? {
  proved require spot.start < spot.end <= @previews.size
  proved require every i in spot.start..spot.end { @previews[i].row == spot.row }
  claim if result is some(down) { @rows.makes_room(down, spot.row, spot.row + 1, height) }

  centers = @previews[spot.start..spot.end].map(each => doubled_center_y(each.bounds))
  upper = ((centers.max() else never) - height).floor_div(2)
  lower = ((centers.min() else never) + 1 - height).floor_div(2)
  high = @rows.join(spot.row, upper, height, wanted_top)
  if lower == upper { return high }
  choices = [high, @rows.join(spot.row, lower, height, wanted_top)].filter_map(choice => choice)
  try choices.min_by(choice => (choice.cost, (choice.start - wanted_top).abs()))
}

fn Board.with_tile(self, tile: Tile, spot: Spot, fit: Fit) -> List<Preview> {
  proved require spot.suits(@previews, tile.window) and @is_fit(fit, tile, spot)
  claim @becomes(result, tile, spot)

  var previews = List.filled_by(@previews.size, i => {
    preview = @previews[i]
    across = if spot.start <= i < spot.end { fit.row.slide(fit.across, i - spot.start) } else { 0 }
    row = if spot.is_new_row() and i >= spot.at { preview.row + 1 } else { preview.row }
    preview.moved(across, @rows.slide(fit.down, preview.row), row)
  })

  previews.insert(spot.at, preview_at(tile, spot.row, fit.across.start, fit.down.start))
  previews
}

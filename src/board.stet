// Fits one more preview among those that are there, without resizing them.
import ./geometry { Length, Rect, doubled_center_y }
import ./homes { Home }
import ./input { share_a_group }
import ./preview { Preview, preview_at }
import ./spots { Spot, row_edges }
import ./tile { Tile }
import ./track { Parting, Span, Track }

// Where the new preview's center would best be.
pub data Target { x: Home, y: Home }

// `rows` has a span for each row, from the top down.
pub type Board { previews: [Preview], area: Rect, gap: Length, rows: Track }

// How the spot's row parts for a tile, and how the rows do.
type Fit { row: Track, across: Parting, down: Parting }

pub fn Board.new(previews: [Preview], area: Rect, gap: Length) -> Board {
  edges = row_edges(previews)
  spans = List.filled_by(edges.size - 1, row => span_of_row(previews[edges[row]..edges[row + 1]]))
  Board { previews, area, gap, rows: Track(spans, area.y, area.bottom(), gap) }
}

fn span_of_row(row: [Preview]) -> Span {
  var top = row[0].bounds.y, bottom = row[0].bounds.bottom()
  for preview in row {
    top = min(top, preview.bounds.y)
    bottom = max(bottom, preview.bounds.bottom())
  }

  Span { start: top, end: bottom, count: row.size }
}

pub fn Board.has_room(self, tile: Tile, spots: [Spot], target: Target) -> Bool {
  spots.any(spot => @fit(tile, spot, target) is not none)
}

// Returns all of the previews, with the tile's at the best of these spots, or none if it fits at
// none of them.
pub fn Board.place(self, tile: Tile, spots: [Spot], target: Target) -> List<Preview>? {
  ranked = spots.filter_map(spot => @rank(tile, spot, target).map(rank => (rank, spot)))
  (_, spot) = try ranked.min_by(each => each.0)
  @with_tile(tile, spot, try @fit(tile, spot, target))
}

// Lower is better: a row with the window's group, then the least sliding, and then the nearest.
fn Board.rank(self, tile: Tile, spot: Spot, target: Target) -> (Bool, i128, i128)? {
  Fit { across, down, .. } = try @fit(tile, spot, target)
  members = @previews[spot.start..spot.end]
  (off_x, off_y) = (i128(across.start - target.left(tile)), i128(down.start - target.top(tile)))
  (
    not members.any(other => share_a_group(other.window, tile.window)),
    across.cost + down.cost,
    off_x * off_x + off_y * off_y,
  )
}

fn Target.left(self, tile: Tile) -> Int { @x - tile.picture.width / 2 - tile.indent() }
fn Target.top(self, tile: Tile) -> Int { @y - tile.picture.height / 2 }

fn Board.fit(self, tile: Tile, spot: Spot, target: Target) -> Fit? {
  members = @previews[spot.start..spot.end]
  spans = members.map(each => Span { start: each.bounds.x, end: each.bounds.right(), count: 1 })
  row = Track(spans, @area.x, @area.right(), @gap)
  across = try row.insert(spot.at - spot.start, tile.width, target.left(tile))
  height = try Length.of(tile.height)
  down = if spot.is_new_row() {
    try @rows.insert(spot.row, height, target.top(tile))
  } else {
    try @centered_in_row(spot, height, target.top(tile))
  }

  Fit { row, across, down }
}

// A row's centers are all within half a pixel of each other. That can leave two tops to choose
// from, and the wrong one would move the row for nothing.
fn Board.centered_in_row(self, spot: Spot, height: Length, wanted_top: Int) -> Parting? {
  centers = @previews[spot.start..spot.end].map(each => doubled_center_y(each.bounds))
  upper = ((centers.max() else never) - height).floor_div(2)
  lower = ((centers.min() else never) + 1 - height).floor_div(2)
  high = @rows.join(spot.row, upper, height, wanted_top)
  if lower == upper { return high }
  choices = [high, @rows.join(spot.row, lower, height, wanted_top)].filter_map(choice => choice)
  try choices.min_by(choice => (choice.cost, (choice.start - wanted_top).abs()))
}

fn Board.with_tile(self, tile: Tile, spot: Spot, fit: Fit) -> List<Preview> {
  var previews = List.filled_by(@previews.size, i => {
    preview = @previews[i]
    across = if spot.start <= i < spot.end { fit.row.slide(fit.across, i - spot.start) } else { 0 }
    row = if spot.is_new_row() and i >= spot.at { preview.row + 1 } else { preview.row }
    preview.moved(across, @rows.slide(fit.down, preview.row), row)
  })

  previews.insert(spot.at, preview_at(tile, spot.row, fit.across.start, fit.down.start))
  previews
}

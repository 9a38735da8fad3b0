// Given which windows share a row, finds the largest zoom that fits and places their previews.
part proofs/rows

import ./bisection { Bisection }
import ./cut_rules { height_of, is_cut, row_height, row_start, row_width, rows_fit, width_of }
import ./geometry { Coordinate, Extent, Rect, doubled_center_x }
import ./homes { Homes }
import ./input { Options, Window }
import ./order_rules { is_top_to_bottom, only_one_order }
import ./preview { Preview, preview_at }
import ./rules {
  has_distinct_ids, is_captioned, is_centered_left_of, is_in_reading_order, is_inside, is_laid_out,
  row_count, skips_no_row,
}
import ./scaling { Scaling, Zoom, life_size_of }
import ./size_rules {
  Scale, can_fit, is_overview_of, is_to_scale, long_side_of, longest_preview, longest_window,
}
import ./spread { Item, spread }
import ./tile { Tile, TileHeight }
import ./wrap { Block }

// What stays the same for all of the rows and zooms that are tried.
pub data Stage { area: Rect, options: Options, life_size: Zoom, homes: Homes }

pub fn Stage.new(windows: [Window], area: Rect, options: Options) -> Stage {
  require not windows.is_empty()
  claim result.is_for(windows) and result.area == area and result.options == options

  Stage { area, options, life_size: life_size_of(windows), homes: Homes(windows, area) }
}

pub fn Stage.tile(self, window: Window, zoom: Zoom) -> Tile {
  claim result.window == window and result.is_sized(@scale(zoom))

  Scaling { life_size: @life_size, zoom, stop: @options.recognizable_size }.tile(window, @options)
}

pub spec fn Stage.is_for(self, windows: [Window]) -> Bool {
  @life_size == max(1, longest_window(windows))
}

pub spec fn Stage.scale(self, zoom: Int) -> Scale {
  Scale { life: @life_size, length: zoom, options: @options }
}

// Whether these rows fit in the area at this zoom.
pub spec fn Stage.cut_fits(self, windows: [Window], breaks: [Size], zoom: Int) -> Bool {
  opaque

  claim if result { is_cut(breaks, windows.size) }

  rows_fit(@scale(zoom).blocks(windows), breaks, @area.extent(), @options.gap)
}

pub spec fn Stage.can_fit(self, windows: [Window], zoom: Int) -> Bool {
  any breaks: List<Size> { @cut_fits(windows, breaks, zoom) }
}

// Whether the previews are as large as these rows allow.
pub spec fn Stage.is_filled_by(
  self,
  previews: [Preview],
  windows: [Window],
  breaks: [Size],
) -> Bool {
  every zoom in 1..longest_window(windows) + 1 {
    @cut_fits(windows, breaks, zoom) == (zoom <= longest_preview(previews))
  }
}

type Row { tiles: List<Tile>, height: TileHeight }
  claim every tile in @tiles { tile.height <= @height }
  claim @height == 0 or any tile in @tiles { tile.height == @height }

spec fn is_left_to_right(windows: [Window]) -> Bool {
  every j in 0..windows.size {
    every i in 0..j { not is_centered_left_of(windows[j].frame, windows[i].frame) }
  }
}

// Starts a new row at each of the positions in `breaks`. Returns the previews
// in reading order, or none if those rows don't fit at any zoom.
pub fn Stage.lay_out(self, windows: [Window], breaks: [Size]) -> List<Preview>? {
  proved require @is_for(windows) and is_cut(breaks, windows.size)
  claim if result is some(previews) { is_overview_of(previews, windows, @area, @options) }
  claim if result is some(previews) { @is_filled_by(previews, windows, breaks) }
  claim every zoom in 1..@life_size + 1 {
    if @cut_fits(windows, breaks, zoom) { result is not none }
  }

  lineups = split_and_sort(windows, breaks)
  zoom = @largest_zoom(lineups)
  proof lineups_fit_as_cut(self, lineups, windows, breaks, zoom)
  prove every larger in 1..@life_size + 1 {
    if @cut_fits(windows, breaks, larger) { larger <= zoom and @cut_fits(windows, breaks, zoom) }
  } by {
    smaller_zoom_fits(self, windows, breaks, min(zoom + 1, larger), larger)
  }

  rows = @measure(lineups, zoom)
  proof rows_fit_as_lineups(self, rows, lineups, zoom)
  if not @has_room_for(rows) { return none }
  previews = @place(rows, proof_only(@scale(zoom)))
  proof zoom_is_longest(previews, windows, self, zoom)
  previews
}

// Whether those rows fit at this zoom, so that `lay_out` would give them at least that.
pub fn Stage.allows(self, windows: [Window], breaks: [Size], zoom: Zoom) -> Bool {
  proved require is_cut(breaks, windows.size)
  claim result == @cut_fits(windows, breaks, zoom)

  lineups = split_and_sort(windows, breaks)
  proof lineups_fit_as_cut(self, lineups, windows, breaks, zoom)
  @lineups_fit(lineups, zoom)
}

fn Stage.lineups_fit(self, lineups: [List<Window>], zoom: Zoom) -> Bool {
  claim result == @holds(lineups, zoom)

  rows = @measure(lineups, zoom)
  proof rows_fit_as_lineups(self, rows, lineups, zoom)
  @has_room_for(rows)
}

// Returns the largest zoom at which the lineups fit, or else the smallest zoom.
fn Stage.largest_zoom(self, lineups: [List<Window>]) -> Zoom {
  claim result <= @life_size and (result == 1 or @holds(lineups, result))
  claim result == @life_size or not @holds(lineups, result + 1)

  var search = Bisection(@life_size)
  while search.next() is some(zoom) {
    decreases search.high - search.low

    // The lowest zoom that's left fits, and the one past the highest doesn't.
    invariant search.high <= @life_size and (search.low == 1 or @holds(lineups, search.low))
    invariant search.high == @life_size or not @holds(lineups, search.high + 1)

    search.record(zoom, @lineups_fit(lineups, zoom))
  }

  search.low
}

fn split_and_sort(windows: [Window], breaks: [Size]) -> List<List<Window>> {
  proved require is_cut(breaks, windows.size)
  claim result.size == breaks.size + 1 and are_rows_of(result, windows, breaks)
  claim is_permutation(result.flat_map(lineup => lineup), windows)
  claim every lineup in result { is_left_to_right(lineup) }

  var lineups = List<List<Window>>(), start = 0
  for row, end in breaks {
    invariant lineups.size == row and start == row_start(breaks, row, windows.size)
    invariant is_permutation(lineups.flat_map(lineup => lineup), windows[..start])

    lineups.push(left_to_right(windows[start..end]))
    start = end
  }

  lineups.push(left_to_right(windows[start..]))
  lineups
}

fn left_to_right(windows: [Window]) -> List<Window> {
  claim is_permutation(result, windows) and is_left_to_right(result)

  windows.sorted_by(window => doubled_center_x(window.frame))
}

spec fn Row.windows(self) -> [Window] { @tiles.map(tile => tile.window) }

spec fn Row.is_sized(self, scale: Scale) -> Bool {
  every tile in @tiles { tile.is_sized(scale) }
}

fn Stage.measure(self, lineups: [List<Window>], zoom: Zoom) -> List<Row> {
  claim result.size == lineups.size
  claim every i, row in result { row.windows() == lineups[i] }
  claim every row in result { row.is_sized(@scale(zoom)) }
  claim result.flat_map(row => row.windows()) == lineups.flat_map(lineup => lineup)

  lineups.map(lineup => @measure_row(lineup, zoom))
}

fn Stage.measure_row(self, lineup: [Window], zoom: Zoom) -> Row {
  claim result.windows() == lineup and result.is_sized(@scale(zoom))

  tiles = lineup.map(window => @tile(window, zoom))
  var height: TileHeight = 0
  for tile in tiles { height = max(height, tile.height) }
  Row { tiles, height }
}

spec fn Stage.fits_across(self, row: Row) -> Bool {
  row.tiles.sum(tile => tile.width + @options.gap) <= @area.width + @options.gap
}

spec fn Stage.fits(self, rows: [Row]) -> Bool {
  rows.sum(row => row.height + @options.gap) <= @area.height + @options.gap
    and every row in rows { @fits_across(row) }
}

fn Stage.has_room_for(self, rows: [Row]) -> Bool {
  claim result == @fits(rows)

  rows.sum(row => i128(row.height + @options.gap)) - @options.gap <= @area.height
    and rows.all(
      row => row.tiles.sum(tile => i128(tile.width + @options.gap)) - @options.gap <= @area.width
    )
}

fn Stage.place(self, rows: [Row], scale: ProofOnly<Scale>) -> List<Preview> {
  proved require @fits(rows) and every row in rows { is_left_to_right(row.windows()) }
  proved require every row in rows { row.is_sized(scale) and not row.tiles.is_empty() }
  claim scale.covers(result) and every preview in result { is_captioned(preview, scale.options) }
  claim result.map(preview => preview.window) == rows.flat_map(row => row.windows())
  claim is_laid_out(result, @area, @options.gap)

  items = rows.map(row => Item { length: row.height, wanted_start: @wanted_top(row) - @area.y })
  tops = spread(items, @area.height, @options.gap)
  var previews = List<Preview>()
  for at, row in rows {
    invariant skips_no_row(previews) and row_count(previews, previews.size) == at
    invariant every preview in previews {
      is_inside(preview.bounds, @area)
        and is_captioned(preview, scale.options)
        and preview.row < at
        and preview.bounds.bottom() <= @area.y + tops[preview.row] + rows[preview.row].height
    }

    previews.append(@place_row(row, at, @area.y + tops[at], scale))
  }

  previews
}

// The top that would put the row's pictures level with their homes, on average.
fn Stage.wanted_top(self, row: Row) -> Int {
  proved require not row.tiles.is_empty()
  claim -(1 << 35) <= result <= 1 << 35

  total =
    row.tiles.sum(tile => i128(@homes.y(tile.window) - tile.picture.height / 2 - row.inset(tile)))
  Int(total.floor_div(row.tiles.size))
}

// How far a tile is below the top of its row, in which it's centered.
fn Row.inset(self, tile: Tile) -> Int { (@height - tile.height) / 2 }

fn Stage.place_row(
  self,
  row: Row,
  number: Size,
  top: Coordinate,
  scale: ProofOnly<Scale>,
) -> List<Preview> {
  proved require @fits_across(row) and is_left_to_right(row.windows()) and row.is_sized(scale)
  proved require @area.y <= top and top + row.height <= @area.y + @area.height
  claim scale.covers(result) and every preview in result { is_captioned(preview, scale.options) }
  claim result.map(preview => preview.window) == row.windows()
  claim is_in_reading_order(result, @options.gap)
  claim every preview in result {
    preview.row == number
      and top <= preview.bounds.y
      and preview.bounds.bottom() <= top + row.height
      and @area.x <= preview.bounds.x
      and preview.bounds.right() <= @area.right()
  }

  tiles = row.tiles
  items = tiles.map(tile => Item {
    length: tile.width,
    wanted_start: @homes.x(tile.window) - tile.picture.width / 2 - tile.indent() - @area.x,
  })

  lefts = spread(items, @area.width, @options.gap)
  List.filled_by(tiles.size, i => {
    preview_at(tiles[i], number, @area.x + lefts[i], top + row.inset(tiles[i]))
  })
}

// Finds the rows that allow the largest previews, for windows in their top-to-bottom order.
import ./bisection { Bisection }
import ./cut_rules { is_cut }
import ./input { Window, share_a_group }
import ./rows { Stage, smaller_zoom_can_fit }
import ./scaling { Zoom }
import ./wrap { Block, tightest_breaks }

// Where the rows after the first start, and the largest zoom at which they fit.
pub data Wrapping { breaks: List<Size>, zoom: Zoom }

// Cuts between any two windows. Returns none if no rows fit.
pub fn tightest_rows(stage: Stage, windows: [Window]) -> Wrapping? {
  proved require not windows.is_empty()
  claim if result is some(best) {
    best.zoom <= stage.life_size and stage.cut_fits(windows, best.breaks, best.zoom)
  }

  claim every zoom in 1..stage.life_size + 1 {
    if stage.can_fit(windows, zoom) { result is some(best) and zoom <= best.zoom }
  }

  var search = Bisection(stage.life_size)
  while search.next() is some(zoom) {
    decreases search.high - search.low
    invariant search.high <= stage.life_size
    invariant search.low == 1 or stage.can_fit(windows, search.low)
    invariant search.high == stage.life_size or not stage.can_fit(windows, search.high + 1)

    search.record(zoom, wrap_windows(stage, windows, zoom) is not none)
  }

  prove every zoom in 1..stage.life_size + 1 {
    if stage.can_fit(windows, zoom) { zoom <= search.low and stage.can_fit(windows, search.low) }
  } by {
    smaller_zoom_can_fit(stage, windows, min(search.low + 1, zoom), zoom)
  }

  Wrapping { breaks: try wrap_windows(stage, windows, search.low), zoom: search.low }
}

// Returns none if no rows fit at this zoom.
pub fn wrap_windows(stage: Stage, windows: [Window], zoom: Zoom) -> List<Size>? {
  proved require not windows.is_empty()
  claim if result is some(breaks) { stage.cut_fits(windows, breaks, zoom) }
  claim (result is not none) == stage.can_fit(windows, zoom)

  blocks = windows.map(window => {
    tile = stage.tile(window, zoom)
    Block { width: tile.width, height: tile.height }
  })

  tightest_breaks(blocks, stage.area.extent(), stage.options.gap)
}

// Only cuts a group if it's too wide for a row at the floor. Returns none if no such rows fit.
pub fn tightest_whole_groups(stage: Stage, windows: [Window], floor: Zoom) -> List<Size>? {
  proved require not windows.is_empty()
  claim if result is some(breaks) { is_cut(breaks, windows.size) }

  edges = run_edges(stage, windows, floor)
  var search = Bisection(stage.life_size)
  while search.next() is some(zoom) {
    decreases search.high - search.low

    search.record(zoom, wrap_runs(stage, windows, edges, zoom) is not none)
  }

  run_breaks = try wrap_runs(stage, windows, edges, search.low)
  run_breaks.map(at => edges[at])
}

// Where each run of windows that has to share a row starts, and then where the last one ends.
fn run_edges(stage: Stage, windows: [Window], floor: Zoom) -> List<Size> {
  claim are_edges(result, windows.size)

  var edges: List<Size> = [0], start = 0
  for end in 1..windows.size + 1 {
    invariant 0 <= start < end and are_edges(edges, start)
    invariant end <= windows.size or start == windows.size

    if end < windows.size and share_a_group(windows[start], windows[end]) { continue }
    if block_of(stage, windows[start..end], floor).width > stage.area.width {
      for at in start + 1..end { edges.push(at) }
    }

    edges.push(end)
    start = end
  }

  edges
}

spec fn are_edges(edges: [Size], count: Int) -> Bool {
  edges.first() == 0 and edges.last() == count and every j, edge in edges {
    edge <= count and every i in 0..j { edges[i] < edge }
  }
}

// Returns the numbers of the runs that start the rows after the first.
fn wrap_runs(stage: Stage, windows: [Window], edges: [Size], zoom: Zoom) -> List<Size>? {
  proved require not windows.is_empty() and are_edges(edges, windows.size)
  claim if result is some(breaks) { is_cut(breaks, edges.size - 1) }

  blocks =
    List.filled_by(edges.size - 1, at => block_of(stage, windows[edges[at]..edges[at + 1]], zoom))
  tightest_breaks(blocks, stage.area.extent(), stage.options.gap)
}

// The room that these windows take side by side. It stops measuring once they're too wide for a
// row.
fn block_of(stage: Stage, windows: [Window], zoom: Zoom) -> Block {
  proved require not windows.is_empty()

  var width = -stage.options.gap, height: Size = 0
  for window in windows {
    tile = stage.tile(window, zoom)
    width += stage.options.gap + tile.width
    height = max(height, tile.height)
    if width > stage.area.width { break }
  }

  Block { width, height }
}

// Finds the rows that allow the largest previews, for windows in their top-to-bottom order.
import ./input { Window }
import ./rows { Stage, largest_zoom }
import ./tile { Zoom }
import ./wrap { Block, tightest_breaks }

// Where the rows after the first start, and the largest zoom at which they fit.
pub data Wrapping { breaks: List<Size>, zoom: Zoom }

// Cuts between any two windows. Returns none if no rows fit.
pub fn tightest_rows(stage: Stage, windows: [Window]) -> Wrapping? {
  proved require not windows.is_empty()

  wrap_runs(stage, windows.chunks(1).list())
}

// Only cuts a group if it's too wide for a row at the floor. Returns none if no such rows fit.
pub fn tightest_whole_groups(stage: Stage, windows: [Window], floor: Zoom) -> Wrapping? {
  proved require not windows.is_empty()

  var runs = List<[Window]>()
  for members in windows.chunks_by(window => window.group) {
    if members[0].group is none or block_of(stage, members, floor).width > stage.area.width {
      runs.append(members.chunks(1).list())
    } else {
      runs.push(members)
    }
  }

  wrap_runs(stage, runs)
}

// Each run of windows stays in one row.
fn wrap_runs(stage: Stage, runs: [[Window]]) -> Wrapping? {
  proved require not runs.is_empty()

  zoom = largest_zoom(stage.sizer.life_size, zoom => wrap_at(stage, runs, zoom) is not none)
  run_breaks = try wrap_at(stage, runs, zoom)
  var starts: List<Size> = [0]
  for at, run in runs { starts.push(starts[at] + run.size) }
  Wrapping { breaks: run_breaks.map(at => starts[at]), zoom }
}

fn wrap_at(stage: Stage, runs: [[Window]], zoom: Zoom) -> List<Size>? {
  proved require not runs.is_empty()

  tightest_breaks(runs.map(run => block_of(stage, run, zoom)), stage.area.extent(), stage.gap)
}

// The room that these windows take side by side.
fn block_of(stage: Stage, windows: [Window], zoom: Zoom) -> Block {
  var width = -stage.gap, height: Size = 0
  for window in windows {
    tile = stage.sizer.tile(window, zoom)
    width += stage.gap + tile.width
    height = max(height, tile.height)
  }

  Block { width, height }
}

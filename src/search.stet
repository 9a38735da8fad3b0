// Chooses which windows share a row. Whatever it proposes, rows.stet keeps the package's rules.
import ./geometry { Rect }
import ./homes { Homes }
import ./input { Options, Window }
import ./order { top_to_bottom }
import ./preview { Preview }
import ./rows { Stage, largest_zoom }
import ./rules { is_in_reading_order, is_inside }
import ./tile { Sizer, Zoom }
import ./wrap { tightest_breaks }

// Returns the previews in reading order, or none if there's no room for them.
pub fn best_previews(windows: [Window], area: Rect, options: Options) -> List<Preview>? {
  claim if result is some(previews) { is_overview_of(previews, windows, area, options.gap) }

  if windows.is_empty() { return List<Preview>() }
  stage = Stage {
    area,
    gap: options.gap,
    sizer: Sizer(windows, options),
    homes: Homes(windows, area),
  }

  ordered = top_to_bottom(windows)
  zoom = largest_zoom(stage.sizer.life_size, zoom => wrap_at(stage, ordered, zoom) is not none)
  stage.lay_out(ordered, try wrap_at(stage, ordered, zoom))
}

fn wrap_at(stage: Stage, windows: [Window], zoom: Zoom) -> List<Size>? {
  tiles = windows.map(window => stage.sizer.tile(window, zoom))
  tightest_breaks(tiles, stage.area.extent(), stage.gap)
}

spec fn is_overview_of(previews: [Preview], windows: [Window], area: Rect, gap: Int) -> Bool {
  is_permutation(previews.map(preview => preview.window), windows)
    and is_in_reading_order(previews, gap)
    and every preview in previews { is_inside(preview.bounds, area) }
}

// Chooses which windows share a row. Whatever it proposes, rows.stet keeps the package's rules.
import ./breaks { even_breaks, existing_breaks, natural_breaks, outside_groups }
import ./geometry { Rect }
import ./homes { Homes }
import ./input { Options, Window }
import ./order { Anchors, top_to_bottom }
import ./preview { Preview }
import ./rows { Stage, largest_zoom }
import ./rules { is_in_reading_order, is_inside }
import ./score { score }
import ./tile { Sizer, Zoom }
import ./wrap { Block, tightest_breaks }

// Row counts are tried up to this far on each side of the one that allows the largest previews.
const row_count_reach = 3

// Returns the previews in reading order, or none if there's no room for them.
pub fn best_previews(windows: [Window], area: Rect, options: Options) -> List<Preview>? {
  claim if result is some(previews) { is_overview_of(previews, windows, area, options.gap) }

  if windows.is_empty() { return List<Preview>() }
  stage = Stage {
    area,
    gap: options.gap,
    sizer: Sizer(windows, options),
    homes: Homes(windows, area),
  }

  anchors = Anchors(windows)
  ordered = top_to_bottom(windows, anchors)
  best_zoom = largest_zoom(stage.sizer.life_size, zoom => wrap_at(stage, ordered, zoom) is not none)
  proposed = proposals(stage, ordered, anchors, best_zoom)
  favorite = try highest_scoring(stage, ordered, proposed)

  // The score will trade any amount of size for short moves and whole groups, so there's a floor.
  // A zoom is the length of the longest preview, which makes the best zoom the best length.
  floor = (4 * best_zoom).ceil_div(5)
  if favorite.any(preview => preview.frame.extent().long_side() >= floor) { return favorite }
  highest_scoring(stage, ordered, proposed.filter(breaks => stage.allows(ordered, breaks, floor)))
}

fn highest_scoring(stage: Stage, windows: [Window], proposed: [List<Size>]) -> List<Preview>? {
  claim if result is some(previews) { is_overview_of(previews, windows, stage.area, stage.gap) }

  var best: List<Preview>? = none, best_score = 0.0
  for breaks in proposed {
    previews = stage.lay_out(windows, breaks) else continue
    points = score(previews, stage)
    if best is none or points > best_score { (best, best_score) = (previews, points) }
  }

  best
}

// Ways to break the windows into rows. The first fits at this zoom if any way does. The others may
// be better balanced, nearer to home, or kinder to groups.
fn proposals(stage: Stage, windows: [Window], anchors: Anchors, zoom: Zoom) -> List<List<Size>> {
  tightest = wrap_at(stage, windows, zoom) else return []

  // Even an empty window counts for something, so that a crowd of them is shared out too.
  widths = windows.map(window => max(1, stage.sizer.tile(window, zoom).width + stage.gap))
  levels = windows.map(window => anchors.get(window).y)
  fewest = max(1, tightest.size + 1 - row_count_reach)
  most = min(windows.size, tightest.size + 1 + row_count_reach)
  var found: List<List<Size>> = [tightest]
  found.push_unique(existing_breaks(windows))
  for row_count in fewest..=most {
    found.push_unique(even_breaks(widths, row_count))
    found.push_unique(natural_breaks(levels, row_count))
  }

  for breaks in copy found { found.push_unique(outside_groups(breaks, windows)) }
  found
}

fn wrap_at(stage: Stage, windows: [Window], zoom: Zoom) -> List<Size>? {
  blocks = windows.map(window => block_of(stage, [window], zoom))
  tightest_breaks(blocks, stage.area.extent(), stage.gap)
}

// The room that these windows take side by side.
fn block_of(stage: Stage, windows: [Window], zoom: Zoom) -> Block {
  var width = -stage.gap, height: Size = 0
  for window in windows {
    tile = stage.sizer.tile(window, zoom)
    width += stage.gap + tile.width
    height = max(height, tile.height)
  }

  Block { width, height }
}

spec fn is_overview_of(previews: [Preview], windows: [Window], area: Rect, gap: Int) -> Bool {
  is_permutation(previews.map(preview => preview.window), windows)
    and is_in_reading_order(previews, gap)
    and every preview in previews { is_inside(preview.bounds, area) }
}

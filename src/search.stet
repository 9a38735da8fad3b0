// Chooses which windows share a row. Whatever it proposes, rows.stet keeps the package's rules.
part proofs/search

import ./breaks { even_breaks, existing_breaks, groups_cut, natural_breaks, outside_groups }
import ./cut_rules { is_cut, row_height, row_width, stack_height }
import ./floor { floor_under }
import ./geometry { Rect }
import ./input { Options, Window }
import ./order { Anchors, top_to_bottom }
import ./preview { Preview, longest_of }
import ./regroup { regrouped }
import ./rows { Stage, smaller_zoom_can_fit, smaller_zoom_fits, stage_is_faithful }
import ./rules { fit_in_one_row, has_distinct_ids }
import ./scaling { Zoom }
import ./score { score }
import ./size_rules {
  can_fit, is_overview_of, long_side_of, longest_preview, longest_window, reaches_floor,
}
import ./tightest { Wrapping, tightest_rows, tightest_whole_groups }

// Row counts are tried up to this far on each side of the one that allows the largest previews.
const row_count_reach = 3

// Returns the previews in reading order, or none if there's no room for them.
pub fn best_previews(windows: [Window], area: Rect, options: Options) -> List<Preview>? {
  proved require has_distinct_ids(windows)
  claim if result is some(previews) { is_overview_of(previews, windows, area, options) }
  claim if result is some(previews) { reaches_floor(previews, windows, area, options) }
  claim (result is not none) == (windows.is_empty() or can_fit(windows, area, options, 1))
  claim if fit_in_one_row(windows, area, options) { result is not none }

  if windows.is_empty() { return List<Preview>() }
  stage = Stage(windows, area, options)
  anchors = Anchors(windows)
  ordered = top_to_bottom(windows, anchors)
  proof stage_is_faithful(stage, ordered, windows, area, options)
  proof one_row_fits(stage, ordered, windows)
  regrouped(stage, ordered, try favorite(stage, ordered, anchors))
}

// The highest scoring of the proposed layouts. The score will trade any amount of size for short
// moves and whole groups, so if that one is under the floor, this chooses again above it.
fn favorite(stage: Stage, windows: [Window], anchors: Anchors) -> List<Preview>? {
  proved require stage.is_for(windows) and not windows.is_empty()
  proved require every window in windows { anchors.knows(window) }
  claim (result is not none) == stage.can_fit(windows, 1)
  claim if result is some(previews) {
    is_overview_of(previews, windows, stage.area, stage.options)
      and reaches_floor_on(stage, previews, windows)
  }

  best = try tightest_rows(stage, windows)
  floor = floor_under(best.zoom)
  proof smaller_zoom_fits(stage, windows, best.breaks, floor, best.zoom)
  proposed = proposals(stage, windows, anchors, best)
  previews = try highest_scoring(stage, windows, proposed)
  if longest_of(previews) >= floor { return previews }
  best_finalist(stage, windows, proposed, floor)
}

// Some proposal always reaches the floor. Don't make that a `proved require`, or a program that has
// added the package can no longer say `must not panic`, as slow/first_import.sh would show.
fn best_finalist(
  stage: Stage,
  windows: [Window],
  proposed: [List<Size>],
  floor: Zoom,
) -> List<Preview>? {
  proved require stage.is_for(windows) and not windows.is_empty()
  proved require are_cuts(proposed, windows) and floor <= stage.life_size
  claim if proposed.any(breaks => stage.cut_fits(windows, breaks, floor)) { result is not none }
  claim if result is some(previews) {
    is_overview_of(previews, windows, stage.area, stage.options)
      and longest_preview(previews) >= min(floor, longest_window(windows))
  }

  highest_scoring(stage, windows, finalists(stage, windows, proposed, floor))
}

fn highest_scoring(stage: Stage, windows: [Window], proposed: [List<Size>]) -> List<Preview>? {
  proved require stage.is_for(windows)
  proved require are_cuts(proposed, windows)
  claim if result is some(previews) { is_overview_of(previews, windows, stage.area, stage.options) }

  claim every zoom in 1..stage.life_size + 1 {
    if proposed.any(breaks => stage.cut_fits(windows, breaks, zoom)) { result is not none }
  }

  claim if result is some(previews) { is_as_large_as_one_of(previews, stage, windows, proposed) }

  var best: List<Preview>? = none, best_score = 0.0
  for breaks in proposed {
    previews = stage.lay_out(windows, breaks) else continue
    points = score(previews, stage)
    if best is none or points > best_score { (best, best_score) = (previews, points) }
  }

  best
}

// Ways to break the windows into rows. The first allows the largest previews. The others may be
// better balanced, nearer to home, or kinder to groups.
fn proposals(
  stage: Stage,
  windows: [Window],
  anchors: Anchors,
  best: Wrapping,
) -> List<List<Size>> {
  proved require is_cut(best.breaks, windows.size)
    and every window in windows { anchors.knows(window) }
  claim are_cuts(result, windows) and result.has(best.breaks)

  Wrapping { zoom, breaks: tightest } = best

  // Even an empty window counts for something, so that a crowd of them is shared out too.
  widths = windows.map(window => max(1, stage.tile(window, zoom).width + stage.options.gap))
  levels = windows.map(window => anchors.get(window).y)
  fewest = max(1, tightest.size + 1 - row_count_reach)
  most = min(windows.size, tightest.size + 1 + row_count_reach)
  var found: List<List<Size>> = [tightest]
  found.push_unique(existing_breaks(windows))
  for row_count in fewest..=most {
    invariant are_cuts(found, windows) and found.has(tightest)

    found.push_unique(even_breaks(widths, row_count))
    found.push_unique(natural_breaks(levels, row_count))
  }

  for breaks in copy found { found.push_unique(outside_groups(breaks, windows)) }

  found
}

// The ways that reach the floor and cut the fewest groups. The proposals that keep groups whole may
// all be under it when some other way isn't, so this looks for that way too.
fn finalists(
  stage: Stage,
  windows: [Window],
  proposed: [List<Size>],
  floor: Zoom,
) -> List<List<Size>> {
  proved require not windows.is_empty() and are_cuts(proposed, windows)
  claim are_cuts(result, windows)
  claim every breaks in result { stage.cut_fits(windows, breaks, floor) }
  claim if proposed.any(breaks => stage.cut_fits(windows, breaks, floor)) { not result.is_empty() }

  var found = copy proposed
  if tightest_whole_groups(stage, windows, floor) is some(whole) { found.push_unique(whole) }
  var kept = List<List<Size>>(), fewest = 0
  for at, breaks in found {
    invariant every i in 0..at {
      not kept.is_empty() or not stage.cut_fits(windows, found[i], floor)
    }

    if not stage.allows(windows, breaks, floor) { continue }
    cut = groups_cut(breaks, windows)
    if kept.is_empty() or cut < fewest { (kept, fewest) = ([], cut) }
    if cut == fewest { kept.push(breaks) }
  }

  kept
}

spec fn are_cuts(cuts: [List<Size>], windows: [Window]) -> Bool {
  every breaks in cuts { is_cut(breaks, windows.size) }
}

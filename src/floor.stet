// The floor is the least that an overview's longest preview may be. This says how high it is, and
// when an opening or a change has to arrange afresh for it.
import ./geometry { Rect }
import ./input { Options, Window }
import ./order { Anchors, top_to_bottom }
import ./preview { Preview, longest_of }
import ./rows { Stage, smaller_zoom_can_fit, stage_is_faithful }
import ./rules { has_distinct_ids }
import ./scaling { Zoom }
import ./size_rules { reaches_floor }
import ./tightest { wrap_windows }

// The floor is four fifths of the best length.
const floor_percent = 80

pub fn floor_under(best_length: Zoom) -> Zoom { (floor_percent * best_length).ceil_div(100) }

// How an overview was updated: by an opening or a change while its scale held, or by either of them
// with a fall in scale.
pub type Step = opening | change | fall

// Whether the floor rules out this step from one list of previews to the other. `windows` are all
// that are open after it.
pub fn floor_forbids(
  step: Step,
  before: [Preview],
  after: [Preview],
  windows: [Window],
  area: Rect,
  options: Options,
) -> Bool {
  spec was_open = before.map(preview => preview.window)

  proved require has_distinct_ids(was_open) and not before.is_empty()
  proved require has_distinct_ids(windows) and not windows.is_empty()

  match step {
    :opening => false
    :fall => not meets_floor(after, windows, area, options)

    // Even while the scale holds, the longest preview can shrink, or the best length can rise. But
    // an overview that was already under the floor may stay there.
    :change => not meets_floor(after, windows, area, options)
      and meets_floor(before, before.map(preview => preview.window), area, options)
  }
}

// Whether the longest preview is at the floor or above it, or there's no best length.
fn meets_floor(previews: [Preview], windows: [Window], area: Rect, options: Options) -> Bool {
  proved require has_distinct_ids(windows) and not windows.is_empty()
  claim result == reaches_floor(previews, windows, area, options)

  // There's no need to find the best length, but only to try the least that would be too long.
  too_long = 100 * longest_of(previews) / floor_percent + 1
  if windows.all(window => window.frame.extent().long_side() < too_long) { return true }
  stage = Stage(windows, area, options)
  ordered = top_to_bottom(windows, Anchors(windows))
  proof stage_is_faithful(stage, ordered, windows, area, options)
  prove every zoom in too_long..stage.life_size + 1 {
    if stage.can_fit(ordered, zoom) { stage.can_fit(ordered, too_long) }
  } by {
    smaller_zoom_can_fit(stage, ordered, too_long, zoom)
  }

  wrap_windows(stage, ordered, too_long) is none
}

// Judges an arrangement. The score is a matter of taste, so it only chooses among layouts, and no
// rule that must always hold depends on it.
import ./input { share_a_group }
import ./preview { Preview }
import ./rows { Stage }

// Moving every preview a tenth of the way across the screen is as bad as a sixth off their size.
const drift_weight = 2.0

// Parting a preview from its group is as bad as moving it right across the screen.
const split_weight = 2.0

// Higher is better: large previews that are near their homes, and beside their groups.
pub fn score(previews: [Preview], stage: Stage) -> F64 {
  var size = 0.0, drift = 0.0
  for preview in previews {
    size += F64(preview.frame.extent().long_side())
    drift += drift_of(preview, stage)
  }

  // Points have no size, but their moves still have to count.
  max(size, 1.0)
    / (F64(previews.size) + drift_weight * drift + split_weight * F64(splits(previews)))
}

// How often a group is interrupted, by the end of a row or by a window from outside it.
fn splits(previews: [Preview]) -> Int {
  var seen = Set<Int>(), count = 0
  for at, preview in previews {
    group = preview.window.group else continue
    if seen.has(group) {
      before = previews[at - 1]
      if before.row != preview.row or not share_a_group(before.window, preview.window) {
        count += 1
      }
    }

    seen.add(group)
  }

  count
}

// How far a preview is from its home, where the area's width and its height each count as 1.
fn drift_of(preview: Preview, stage: Stage) -> F64 {
  (across, down) = stage.homes.move_to(preview.window, preview.frame)
  (across / F64(max(1, stage.area.width))).hypot(down / F64(max(1, stage.area.height)))
}

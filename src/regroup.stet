// Finds out whether a new overview cuts a group for nothing, by trying every cut of a few windows.
import ./breaks { every_cut, groups_cut }
import ./cut_rules { is_cut }
import ./input { Window }
import ./preview { Preview, longest_of }
import ./rows { Stage }
import ./score { score }
import ./size_rules { is_overview_of, longest_preview }

// Each window doubles the cuts, and those of this many can be tried within a frame.
const max_windows = 12

// Previews are placed in whole pixels, so each one's move may be this much longer by rounding.
const rounding = 0.5

type Rival { breaks: List<Size>, groups_cut: Size, longest: Int, mean_move: F64, score: F64 }

// The search only proposes a few cuts, and another may be as good and keep more groups whole.
// Returns the previews of that one, or else these.
pub fn regrouped(stage: Stage, windows: [Window], take previews: List<Preview>) -> List<Preview>? {
  proved require stage.is_for(windows) and not windows.is_empty()
  proved require is_overview_of(previews, windows, stage.area, stage.options)
  claim result is some(chosen)
    and is_overview_of(chosen, windows, stage.area, stage.options)
    and longest_preview(chosen) >= longest_preview(old previews)

  kinder = kinder_cut(stage, windows, previews) else return previews
  stage.lay_out(windows, kinder)
}

// Returns a cut of the windows that beats these previews of them, and that no other cut beats.
// Returns none if there's no such cut, or there are too many windows to look for one.
fn kinder_cut(stage: Stage, windows: [Window], previews: [Preview]) -> List<Size>? {
  proved require stage.is_for(windows) and previews.size == windows.size > 0
  claim if result is some(breaks) {
    stage.cut_fits(windows, breaks, max(1, longest_preview(previews)))
  }

  if windows.size > max_windows { return none }
  first = Rival(stage, windows, breaks_of(previews), previews)
  if first.groups_cut == 0 { return none }
  zoom = max(1, longest_of(previews))
  var rivals = List<Rival>()
  for breaks in every_cut(windows.size) {
    invariant every rival in rivals { stage.cut_fits(windows, rival.breaks, zoom) }

    if groups_cut(breaks, windows) < first.groups_cut
        and stage.allows(windows, breaks, zoom)
        and stage.lay_out(windows, breaks) is some(laid_out) {
      rivals.push(Rival(stage, windows, breaks, laid_out))
    }
  }

  // Rounding can let a cut beat the winner though it doesn't beat the first. Each round cuts
  // fewer groups, so this many are enough.
  var winner = try best_to_beat(first, rivals)
  for _ in 0..first.groups_cut { winner = best_to_beat(winner, rivals) else break }

  winner.breaks
}

fn best_to_beat(other: Rival, rivals: [Rival]) -> Rival? {
  claim if result is some(best) {
    best.groups_cut < other.groups_cut and any rival in rivals { rival.breaks == best.breaks }
  }

  try rivals.filter(rival => rival.beats(other)).min_by(rival => (rival.groups_cut, -rival.score))
}

fn Rival.beats(self, other: Rival) -> Bool {
  @groups_cut < other.groups_cut
    and @longest >= other.longest
    and @mean_move <= other.mean_move + rounding
}

fn Rival.new(
  stage: Stage,
  windows: [Window],
  take breaks: List<Size>,
  previews: [Preview],
) -> Rival {
  proved require is_cut(breaks, windows.size)

  Rival {
    groups_cut: groups_cut(breaks, windows),
    breaks,
    longest: longest_of(previews),
    mean_move: mean_move(previews, stage),
    score: score(previews, stage),
  }
}

// How many pixels the previews are from their homes, on average, in a straight line.
fn mean_move(previews: [Preview], stage: Stage) -> F64 {
  total = previews.sum(preview => {
    (across, down) = stage.homes.move_to(preview.window, preview.frame)
    across.hypot(down)
  })

  total / F64(previews.size)
}

fn breaks_of(previews: [Preview]) -> List<Size> {
  claim is_cut(result, previews.size) or previews.is_empty()

  var breaks = List<Size>()
  for at in 1..previews.size {
    if previews[at].row != previews[at - 1].row { breaks.push(at) }
  }

  breaks
}

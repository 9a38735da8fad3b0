// Rules about several calls of the package.
import ./overview { Direction, Growth, Layout }
import ./src/enlarging { Selection, later_follows_earlier }
import ./src/enlarging_rules { is_caption_steady }
import ./src/rules { is_inside, lies_toward }

// The arrow keys reach every preview from any other. That is, if some ids include one preview's,
// and no key leads out of them, then they include every preview's.
pub proof fn keys_reach_every_preview(layout: Layout, reached: [Int], from: Size, to: Size) {
  spec previews = layout.previews

  require from < previews.size and to < previews.size and reached.has(previews[from].window.id)
  require every id in reached {
    every direction: Direction {
      if layout.neighbor(id, direction) is some(next) { reached.has(next) }
    }
  }

  decreases ((previews[to].row - previews[from].row).abs(), (to - from).abs())

  claim reached.has(previews[to].window.id)

  // One key leads nearer: first to the right row, and then along it.
  if from != to {
    direction: Direction = if previews[from].row == previews[to].row {
      if to < from { :left } else { :right }
    } else {
      if to < from { :up } else { :down }
    }

    prove lies_toward(previews, from, to, direction)
    if layout.neighbor(previews[from].window.id, direction) is some(next)
        and previews.find_where(preview => preview.window.id == next) is some(nearer) {
      keys_reach_every_preview(layout, reached, nearer, to)
    }
  }
}

// Asking for more pixels gives a preview that covers the one for fewer.
pub proof fn more_pixels_cover_fewer(layout: Layout, id: Int, fewer: Growth, more: Growth) {
  require fewer <= more

  claim if layout.enlarged(id, fewer) is some(small) and layout.enlarged(id, more) is some(large) {
    is_inside(small.frame, large.frame)
  }

  // Both calls work out the same way to grow.
  if layout.previews.find_where(preview => preview.window.id == id) is some(at)
      and layout.enlarged(id, fewer) is some(small)
      and layout.enlarged(id, more) is some(large) {
    selection = Selection(layout.previews, at, layout.area)
    prove small == selection.enlarge(fewer) and large == selection.enlarge(more)
    later_follows_earlier(selection, layout.previews[at], small, fewer, large, more)
  }
}

// From one pixel to the next, a caption only moves sideways as far as it must to stay centered.
pub proof fn captions_hold_still(layout: Layout, id: Int, pixels: Growth) {
  require pixels > 0

  claim if layout.enlarged(id, pixels - 1) is some(was)
      and layout.enlarged(id, pixels) is some(now) {
    is_caption_steady(now, was)
  }

  if layout.previews.find_where(preview => preview.window.id == id) is some(at)
      and layout.enlarged(id, pixels - 1) is some(was)
      and layout.enlarged(id, pixels) is some(now) {
    selection = Selection(layout.previews, at, layout.area)
    prove was == selection.enlarge(pixels - 1) and now == selection.enlarge(pixels)
    later_follows_earlier(selection, layout.previews[at], was, pixels - 1, now, pixels)
  }
}

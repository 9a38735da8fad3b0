// The gentle rearrangement after a window is closed.
import ./geometry { Length, Rect }
import ./input { Options }
import ./preview { Preview }
import ./rules { is_captioned, is_gentle_removal, is_in_reading_order, is_inside, skips_no_row }

// Removes one preview. The rest of its row slides in from both sides, to meet in the middle of the
// hole. If it had the row to itself, the rows above and below do that.
pub fn close_up(previews: [Preview], at: Size, gap: Length) -> List<Preview> {
  require at < previews.size
  proved require is_in_reading_order(previews, gap)
  claim is_gentle_removal(previews, at, result, gap)
  claim is_in_reading_order(result, gap)
  claim if skips_no_row(previews) { skips_no_row(result) }
  claim every options: Options {
    if previews.all(preview => is_captioned(preview, options)) {
      result.all(preview => is_captioned(preview, options))
    }
  }

  claim every area: Rect {
    if previews.all(preview => is_inside(preview.bounds, area)) {
      result.all(preview => is_inside(preview.bounds, area))
    }
  }

  closed = previews[at]
  was_alone = is_alone(previews, at)
  hole = gap + if was_alone { closed.bounds.height } else { closed.bounds.width }
  List.filled_by(previews.size - 1, i => {
    preview = previews[if i < at { i } else { i + 1 }]
    slide = if i < at { hole / 2 } else { hole / 2 - hole }
    if was_alone {
      preview.moved(0, slide, if i < at { preview.row } else { preview.row - 1 })
    } else {
      preview.moved(if preview.row == closed.row { slide } else { 0 }, 0, preview.row)
    }
  })
}

// Whether the preview at `at` has its row to itself.
pub fn is_alone(previews: [Preview], at: Size) -> Bool {
  require at < previews.size

  row = previews[at].row
  previews.get(at - 1)?.row != row and previews.get(at + 1)?.row != row
}

// What a board knows of its rows, and what it promises of a preview that it places.
part of board

spec fn is_track_of_rows(rows: Track, previews: [Preview], area: Rect, gap: Int) -> Bool {
  rows.start == area.y
    and rows.end == area.bottom()
    and rows.gap == gap
    and rows.spans.size == row_count(previews, previews.size)
    and rows.spans.size <= previews.size
    and every preview in previews {
      preview.row < rows.spans.size
        and rows.spans[preview.row].start <= preview.bounds.y
        and preview.bounds.bottom() <= rows.spans[preview.row].end
    }
}

// Whether the spot's row and the other rows both make room for the tile.
spec fn Board.is_fit(self, fit: Fit, tile: Tile, spot: Spot) -> Bool {
  Fit { row, across, down } = fit
  row.start == @area.x
    and row.end == @area.right()
    and row.gap == @gap
    and spot.end <= @previews.size
    and row.spans.size == spot.end - spot.start
    and (every i in spot.start..spot.end {
      row.spans[i - spot.start].start == @previews[i].bounds.x
        and row.spans[i - spot.start].end == @previews[i].bounds.right()
    })
    and row.makes_room(across, spot.at - spot.start, spot.at - spot.start, tile.width)
    and @rows.makes_room(
      down,
      spot.row,
      spot.row + (if spot.is_new_row() { 0 } else { 1 }),
      tile.height,
    )
}

// Whether `after` is the board's previews with the tile's at this spot.
pub spec fn Board.becomes(self, after: [Preview], tile: Tile, spot: Spot) -> Bool {
  is_laid_out(after, @area, @gap)
    and spot.is_taken(@previews, tile.window, after)
    and only_slides(@previews, after, spot.at, @gap)
    and shows(after[spot.at], tile)
    and every i, was in @previews {
      now = after[if i < spot.at { i } else { i + 1 }]
      now.caption.y - now.frame.y == was.caption.y - was.frame.y
    }
}

pub spec fn shows(preview: Preview, tile: Tile) -> Bool {
  Preview { frame, caption, .. } = preview
  frame.width == tile.picture.width
    and frame.height == tile.picture.height
    and caption.width == tile.caption.width
    and caption.height == tile.caption.height
    and caption.bottom() == frame.y + tile.height
}

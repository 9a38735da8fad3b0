// Why the rows that rows.stet measures fit just when the claims' terms say that the cut does.
part of rows

// The longest window's preview is as long as the zoom, and no other is longer.
proof fn zoom_is_longest(previews: [Preview], windows: [Window], stage: Stage, zoom: Zoom) {
  require is_permutation(previews.map(preview => preview.window), windows)
  require stage.is_for(windows) and zoom <= stage.life_size and stage.scale(zoom).covers(previews)
  claim longest_preview(previews) == min(zoom, longest_window(windows))
  claim is_to_scale(previews, windows, stage.options)

  prove every preview in previews {
    long_side_of(preview.frame) == stage.scale(zoom).long_side(preview.window.frame)
  }

  prove every preview in previews { long_side_of(preview.frame) <= zoom } by {
    no_side_exceeds_length(stage.scale(zoom), preview.window.frame)
  }
}

proof fn no_side_exceeds_length(scale: Scale, real: Rect) {
  require long_side_of(real) <= scale.life and scale.length >= 1
  claim scale.long_side(real) <= scale.length
}

// Whether each lineup has the windows of that row of the cut, in any order.
spec fn are_rows_of(lineups: [List<Window>], windows: [Window], breaks: [Size]) -> Bool {
  every row, lineup in lineups {
    start = row_start(breaks, row, windows.size)
    end = row_start(breaks, row + 1, windows.size)
    0 <= start < end <= windows.size and is_permutation(lineup, windows[start..end])
  }
}

spec fn lineup_width(lineup: [Window], scale: Scale, gap: Int) -> Int {
  lineup.sum(window => scale.block(window).width + gap)
}

spec fn lineup_height(lineup: [Window], scale: Scale) -> Int {
  claim result >= 0 and every window in lineup { scale.block(window).height <= result }
  claim result == 0 or any window in lineup { scale.block(window).height == result }

  height_of(scale.blocks(lineup), 0, lineup.size)
}

// Whether the lineups fit in the area at this zoom.
spec fn Stage.holds(self, lineups: [List<Window>], zoom: Int) -> Bool {
  scale = @scale(zoom)
  lineups.sum(lineup => lineup_height(lineup, scale) + @options.gap) <= @area.height + @options.gap
    and every lineup in lineups {
      lineup_width(lineup, scale, @options.gap) <= @area.width + @options.gap
    }
}

proof fn rows_fit_as_lineups(stage: Stage, rows: [Row], lineups: [List<Window>], zoom: Int) {
  spec scale = stage.scale(zoom)

  require rows.size == lineups.size
  require every i, row in rows { row.windows() == lineups[i] and row.is_sized(scale) }

  claim stage.fits(rows) == stage.holds(lineups, zoom)

  prove every i, row in rows {
    row.height == lineup_height(lineups[i], scale)
      and row.tiles.sum(tile => tile.width + stage.options.gap)
        == lineup_width(lineups[i], scale, stage.options.gap)
  }
}

// The order within a row makes no difference to its size.
proof fn lineup_is_as_large(
  lineup: [Window],
  windows: [Window],
  start: Int,
  end: Int,
  scale: Scale,
  gap: Int,
) {
  require 0 <= start <= end <= windows.size and is_permutation(lineup, windows[start..end])
  claim lineup_width(lineup, scale, gap) == width_of(scale.blocks(windows), start, end, gap)
  claim lineup_height(lineup, scale) == height_of(scale.blocks(windows), start, end)

  prove scale.blocks(windows)[start..end] == scale.blocks(windows[start..end])
}

proof fn lineups_fit_as_cut(
  stage: Stage,
  lineups: [List<Window>],
  windows: [Window],
  breaks: [Size],
  zoom: Int,
) {
  require is_cut(breaks, windows.size)
  require lineups.size == breaks.size + 1 and are_rows_of(lineups, windows, breaks)
  claim stage.holds(lineups, zoom) == stage.cut_fits(windows, breaks, zoom)

  scale = stage.scale(zoom)
  blocks = scale.blocks(windows)
  prove every row, lineup in lineups {
    lineup_width(lineup, scale, stage.options.gap)
        == row_width(blocks, breaks, row, stage.options.gap)
      and lineup_height(lineup, scale) == row_height(blocks, breaks, row)
  } by {
    lineup_is_as_large(
      lineup,
      windows,
      row_start(breaks, row, windows.size),
      row_start(breaks, row + 1, windows.size),
      scale,
      stage.options.gap,
    )
  }
}

// Rows that fit still do at any smaller zoom, which is why a binary search finds the largest.
pub proof fn smaller_zoom_fits(
  stage: Stage,
  windows: [Window],
  breaks: [Size],
  small: Int,
  large: Int,
) {
  require 1 <= small <= large
  claim if stage.cut_fits(windows, breaks, large) { stage.cut_fits(windows, breaks, small) }

  (a, b) = (stage.scale(small), stage.scale(large))
  prove every window in windows {
    a.block(window).width <= b.block(window).width
      and a.block(window).height <= b.block(window).height
  } by {
    side_grows(a, b, window.frame.width, window.frame)
    side_grows(a, b, window.frame.height, window.frame)
  }

  smaller_blocks_fit(
    a.blocks(windows),
    b.blocks(windows),
    breaks,
    stage.area.extent(),
    stage.options.gap,
  )
}

proof fn side_grows(small: Scale, large: Scale, side: Int, real: Rect) {
  require small.life == large.life and small.options == large.options
  require 1 <= small.length <= large.length
  claim small.side(side, real) <= large.side(side, real)

  prove small.long_side(real) <= large.long_side(real)
}

proof fn smaller_blocks_fit(
  small: [Block],
  large: [Block],
  breaks: [Size],
  room: Extent,
  gap: Int,
) {
  require small.size == large.size
  require every i, block in small {
    block.width <= large[i].width and block.height <= large[i].height
  }

  claim if rows_fit(large, breaks, room, gap) { rows_fit(small, breaks, room, gap) }

  prove every row in 0..breaks.size + 1 {
    row_width(small, breaks, row, gap) <= row_width(large, breaks, row, gap)
      and row_height(small, breaks, row) <= row_height(large, breaks, row)
  }
}

pub proof fn smaller_zoom_can_fit(stage: Stage, windows: [Window], small: Int, large: Int) {
  require 1 <= small <= large
  claim if stage.can_fit(windows, large) { stage.can_fit(windows, small) }

  prove every breaks: List<Size> {
    if stage.cut_fits(windows, breaks, large) { stage.cut_fits(windows, breaks, small) }
  } by {
    smaller_zoom_fits(stage, windows, breaks, small, large)
  }
}

// What can fit on the stage is what the package's claims say can fit. The package's own proofs
// would infer the limit on the size, but a program that adds the package needs it stated.
pub proof fn stage_is_faithful(
  stage: Stage,
  ordered: [Window],
  windows: [Window],
  area: Rect,
  options: Options,
) {
  require has_distinct_ids(windows)
    and is_top_to_bottom(ordered, windows)
    and ordered.size <= 1 << 48
  require stage.area == area and stage.options == options and stage.is_for(windows)
  claim longest_window(ordered) == longest_window(windows)
  claim every zoom in 1..stage.life_size + 1 {
    can_fit(windows, area, options, zoom) == stage.can_fit(ordered, zoom)
  }

  prove every other: List<Window> {
    if is_top_to_bottom(other, windows) { other == ordered }
  } by {
    only_one_order(other, ordered, windows)
  }
}

// Ties the search to the terms that the package's claims are written in.
part of search

// Whether the previews are as large as one of these cuts allows.
spec fn is_as_large_as_one_of(
  previews: [Preview],
  stage: Stage,
  windows: [Window],
  cuts: [List<Size>],
) -> Bool {
  any breaks in cuts { stage.is_filled_by(previews, windows, breaks) }
}

// What `reaches_floor` says, for windows that are already in their top-to-bottom order.
spec fn reaches_floor_on(stage: Stage, previews: [Preview], windows: [Window]) -> Bool {
  every zoom in 1..longest_window(windows) + 1 {
    if stage.can_fit(windows, zoom) { 5 * longest_preview(previews) >= 4 * zoom }
  }
}

proof fn one_row_fits(stage: Stage, ordered: [Window], windows: [Window]) {
  require is_permutation(ordered, windows) and not windows.is_empty()
  require stage.is_for(ordered)
  claim if fit_in_one_row(windows, stage.area, stage.options) { stage.cut_fits(ordered, [], 1) }

  scale = stage.scale(1)
  prove every window in ordered {
    scale.block(window).width <= max(1, window.caption.width)
      and scale.block(window).height <= 1 + scale.options.caption_gap + window.caption.height
  } by {
    prove long_side_of(window.frame) <= scale.life
  }

  blocks = scale.blocks(ordered)
  prove row_width(blocks, [], 0, stage.options.gap)
    <= ordered.sum(window => max(1, window.caption.width) + stage.options.gap)
  prove stack_height(blocks, [], 1, stage.options.gap)
    == row_height(blocks, [], 0) + stage.options.gap
}

part of search

// Whether the previews are as large as one of these cuts allows.
spec fn is_as_large_as_one_of(
  previews: [Preview],
  stage: Stage,
  windows: [Window],
  cuts: [List<Size>],
) -> Bool {
  any breaks in cuts { stage.is_filled_by(previews, windows, breaks) }
}

// What can fit on the stage is what the package's claims say can fit.
proof fn stage_is_faithful(
  stage: Stage,
  ordered: [Window],
  windows: [Window],
  area: Rect,
  options: Options,
) {
  require has_distinct_ids(windows)
    and is_top_to_bottom(ordered, windows)
    and ordered.size <= 1 << 48
  require stage.area == area and stage.gap == options.gap
  require stage.sizer.is_for(windows) and stage.sizer.options == options
  claim longest_window(ordered) == longest_window(windows)
  claim every zoom in 1..stage.sizer.life_size + 1 {
    can_fit(windows, area, options, zoom) == stage.can_fit(ordered, zoom)
  }

  prove every other: List<Window> {
    if is_top_to_bottom(other, windows) { other == ordered }
  } by {
    only_one_order(other, ordered, windows)
  }
}

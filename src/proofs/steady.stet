// What has to be true of the previews that a window arrives among, and stays true as they shrink.
part of steady

spec fn is_drawn_at(preview: Preview, scaling: Scaling, options: Options) -> Bool {
  is_captioned(preview, options)
    and scaling.scale(options)
      .gives(preview.frame.width, preview.frame.height, preview.window.frame)
}

pub spec fn is_drawn(previews: [Preview], scaling: Scaling, area: Rect, options: Options) -> Bool {
  is_laid_out(previews, area, options.gap)
    and every preview in previews { is_drawn_at(preview, scaling, options) }
}

// Whether these previews are an overview at this scale, in which every spot suits the window.
pub spec fn Arrival.is_among(self, others: [Preview], scaling: Scaling) -> Bool {
  is_drawn(others, scaling, @area, @options)
    and every spot in @spots { spot.suits(others, @window) }
}

spec fn is_shrunk(now: Preview, was: Preview, lower: Scaling, options: Options) -> Bool {
  now.window == was.window
    and now.row == was.row
    and is_inside(now.bounds, was.bounds)
    and is_no_larger(now, was)
    and is_drawn_at(now, lower, options)
}

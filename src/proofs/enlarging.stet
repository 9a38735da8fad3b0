// Why the previews for different numbers of pixels are the frames of one animation.
part of enlarging

// Whether this could be drawn in place of the selected preview.
pub spec fn Selection.admits(self, preview: Preview) -> Bool {
  preview.row == @previews[@at].row
    and has_length(preview, long_side_of(preview.frame))
    and is_inside(preview.bounds, @area)
    and fits_among(preview, @previews, @at)
}

// Whether `now` is this many pixels on from `from`. The pixels only say how far along the way it
// is.
pub spec fn Selection.leads_to(self, from: Preview, pixels: Int, now: Preview) -> Bool {
  decreases pixels
  claim if result { is_inside(from.frame, now.frame) }
  claim if result and pixels == 0 { now.frame == from.frame and now.caption == from.caption }

  if pixels < 0 or not @admits(from) { return false }
  leeway = Leeway(from, @previews, @at, @area)
  most = leeway.most_pixels()
  if pixels <= most { return leeway.gives(now, pixels) }
  stopped = leeway.enlarge(most)
  next = @one_pixel_longer(stopped) else return now == stopped
  @leads_to(next, pixels - most - 1, now)
}

pub proof fn later_follows_earlier(
  selection: Selection,
  from: Preview,
  small: Preview,
  fewer: Int,
  large: Preview,
  more: Int,
) {
  require fewer <= more
  require selection.leads_to(from, fewer, small) and selection.leads_to(from, more, large)

  decreases more

  claim is_inside(small.frame, large.frame)
  claim if more <= fewer + 1 { is_caption_steady(large, small) }

  leeway = Leeway(from, selection.previews, selection.at, selection.area)
  most = leeway.most_pixels()
  stopped = leeway.enlarge(most)
  if more <= most {
    sides_only_move_out(leeway, small, fewer, large, more)
  } else if fewer <= most {
    sides_only_move_out(leeway, small, fewer, stopped, most)
  } else if selection.one_pixel_longer(stopped) is some(next) {
    later_follows_earlier(selection, next, small, fewer - most - 1, large, more - most - 1)
  }
}

spec fn is_at(frame: Rect, x: Int, y: Int, picture: Extent) -> Bool {
  frame.x == x and frame.y == y and frame.width == picture.width and frame.height == picture.height
}

part of rows

// The longest window's preview is as long as the zoom, and no other is longer.
proof fn zoom_is_longest(previews: [Preview], windows: [Window], sizer: Sizer, zoom: Zoom) {
  require is_permutation(previews.map(preview => preview.window), windows)
  require sizer.is_for(windows) and zoom <= sizer.life_size and sizer.scale(zoom).covers(previews)
  claim longest_preview(previews) == min(zoom, longest_window(windows))
  claim is_to_scale(previews, windows, sizer.options)

  prove every preview in previews {
    long_side_of(preview.window.frame) <= longest_window(windows)
  }

  prove every preview in previews {
    long_side_of(preview.frame) == sizer.scale(zoom).long_side(preview.window.frame)
  }

  prove every preview in previews { long_side_of(preview.frame) <= zoom }
  prove every preview in previews {
    if long_side_of(preview.window.frame) == sizer.life_size { long_side_of(preview.frame) == zoom }
  }
}

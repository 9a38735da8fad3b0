// Works out the size of a preview and its caption, from the length of its longer side.
import ./geometry { Extent, Length }
import ./input { Options, Window }
import ./rules { is_miniature, is_room_for_title }
import ./size_rules { Scale, long_side_of, side_at }

// A picture, a gap and a caption can each be as tall as a Length.
pub type TileHeight = Int where 0 <= it < 3 << 31

// A preview with its caption below it, which has a size but no position yet.
pub type Tile {
  pub readonly window: Window,
  pub readonly picture: Extent,
  pub readonly caption: Extent,
  pub readonly width: Length,
  pub readonly height: TileHeight,
}
  claim is_miniature(@picture.width, @picture.height, @window.frame)
  claim @width >= @picture.width and @width >= @caption.width
  claim @height >= @picture.height + @caption.height

// Whether the picture has the size that this scale gives it, and the caption has its room.
pub spec fn Tile.is_sized(self, scale: Scale) -> Bool {
  options = scale.options
  scale.gives(@picture.width, @picture.height, @window.frame)
    and is_room_for_title(@caption, @picture.width, @window, options)
    and @width == scale.block(@window).width
    and @height == scale.block(@window).height
}

// How far the picture is from the tile's left edge.
pub fn Tile.indent(self) -> Int { (@width - @picture.width) / 2 }

pub fn Tile.new(window: Window, long_side: Length, options: Options) -> Tile {
  proved require min(1, long_side_of(window.frame)) <= long_side <= long_side_of(window.frame)

  picture = shrink(window.frame.extent(), long_side)
  caption = trimmed(window.caption, picture, options)
  footer = if caption.height == 0 { 0 } else { options.caption_gap + caption.height }
  width = max(picture.width, caption.width)
  Tile { window, picture, caption, width, height: picture.height + footer }
}

fn trimmed(caption: Extent, picture: Extent, options: Options) -> Extent {
  limit = options.trim_captions_to else return caption
  Extent(min(caption.width, max(limit, picture.width)), caption.height)
}

pub fn shrink(real: Extent, long_side: Length) -> Extent {
  require long_side <= real.long_side()

  if real.width >= real.height {
    Extent(long_side, short_side(real.height, real.width, long_side))
  } else {
    Extent(short_side(real.width, real.height, long_side), long_side)
  }
}

// Rounds to the nearest pixel, except that a thin window doesn't vanish.
fn short_side(real_short: Length, real_long: Length, long_side: Length) -> Length {
  require real_short <= real_long and long_side <= real_long
  claim result <= real_short

  if real_short == 0 { return 0 }
  max(1, (real_short * long_side + real_long / 2) / real_long)
}

// The greatest long side, up to life size, for which `shrink` gives at most this width and height.
pub fn longest_within(real: Extent, width: Size, height: Size) -> Length {
  spec real_long = max(real.width, real.height)

  require min(1, real.width) <= width and min(1, real.height) <= height
  claim result <= real_long
  claim every length in 0..real_long + 1 {
    (length <= result)
      == (side_at(real.width, real_long, length) <= width
        and side_at(real.height, real_long, length) <= height)
  }

  if real.width >= real.height {
    min(width, longest_for(real.height, real.width, height))
  } else {
    min(height, longest_for(real.width, real.height, width))
  }
}

fn longest_for(real_short: Length, real_long: Length, short: Size) -> Length {
  require min(1, real_short) <= short and real_short <= real_long
  claim result <= real_long
  claim every length in 0..real_long + 1 {
    (length <= result) == (side_at(real_short, real_long, length) <= short)
  }

  if short >= real_short { return real_long }
  ((short + 1) * real_long - real_long / 2 - 1) / real_short
}

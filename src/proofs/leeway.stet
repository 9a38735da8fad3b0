// What a leeway keeps its preview off, and how much growth it leaves room for.
part of leeway

spec fn is_away_from(a: Rect, b: Rect, gap: Int) -> Bool {
  is_left_of(a, b, gap) or is_left_of(b, a, gap) or is_above(a, b, gap) or is_above(b, a, gap)
}

spec fn are_spaced(a: Preview, b: Preview, gap: Int) -> Bool {
  is_away_from(a.bounds, b.bounds, gap)
}

// Whether `now` is an enlargement that's within every limit.
pub spec fn Leeway.allows(self, now: Preview) -> Bool {
  Preview { frame, caption, .. } = @preview
  is_enlargement(now, @preview)
    and frame.x - now.frame.x <= @left
    and now.frame.right() - frame.right() <= @right
    and frame.y - now.frame.y <= @up
    and now.frame.bottom() - frame.bottom() <= @down
    and -@caption_left <= now.caption.x - caption.x <= @caption_right
}

spec fn Leeway.is_at_most(self, other: Leeway) -> Bool {
  @preview == other.preview
    and @left <= other.left
    and @right <= other.right
    and @up <= other.up
    and @down <= other.down
    and @caption_left <= other.caption_left
    and @caption_right <= other.caption_right
}

pub spec fn Leeway.stays_in(self, area: Rect) -> Bool {
  Preview { frame, caption, .. } = @preview
  area.x <= min(frame.x - @left, caption.x - @caption_left)
    and max(frame.right() + @right, caption.right() + @caption_right) <= area.right()
    and area.y <= frame.y - @up
    and caption.bottom() + @down <= area.bottom()
}

spec fn Leeway.fits_32_bits(self) -> Bool {
  any area: Rect { @stays_in(area) }
}

// Whether it starts out to one side of the obstacle, so that a wall can keep it there.
spec fn Leeway.is_off(self, obstacle: Rect, guards_frame: Bool) -> Bool {
  Preview { frame, caption, .. } = @preview
  obstacle.is_empty()
    or ((if guards_frame { is_away_from(frame, obstacle, 0) } else { frame.is_empty() })
      and (caption.is_empty() or is_away_from(caption, obstacle, 0)))
}

spec fn Leeway.clears(self, obstacle: Rect) -> Bool {
  Preview { frame, caption, .. } = @preview
  clears_frame = obstacle.right() <= frame.x - @left
    or frame.right() + @right <= obstacle.x
    or obstacle.bottom() <= frame.y - @up
    or frame.bottom() + @down <= obstacle.y

  clears_caption = obstacle.right() <= caption.x - @caption_left
    or caption.right() + @caption_right <= obstacle.x
    or obstacle.bottom() <= caption.y
    or caption.bottom() + @down <= obstacle.y

  obstacle.is_empty()
    or ((frame.is_empty() or clears_frame) and (caption.is_empty() or clears_caption))
}

spec fn Leeway.stays_off(self, other: Preview) -> Bool {
  @clears(other.frame) and @clears(other.caption)
}

pub spec fn Leeway.stays_among(self, previews: [Preview], at: Int) -> Bool {
  every i, other in previews {
    if i != at {
      @stays_off(other)
        and if other.row == @preview.row {
          if i < at {
            other.frame.right() <= @preview.frame.x - @left
          } else {
            @preview.frame.right() + @right <= other.frame.x
          }
        }
    }
  }
}

pub proof fn allowed_fits(leeway: Leeway, now: Preview, previews: [Preview], at: Int) {
  require leeway.stays_among(previews, at) and leeway.allows(now)

  claim fits_among(now, previews, at)
}

spec fn Leeway.life(self) -> Int { long_side_of(@preview.window.frame) }

// The preview's longer side, and how much each side grows, if it gets all of these pixels.
pub spec fn Leeway.length(self, pixels: Int) -> Int { long_side_of(@preview.frame) + pixels }

spec fn Leeway.wider(self, pixels: Int) -> Int {
  side_at(@preview.window.frame.width, @life(), @length(pixels)) - @preview.frame.width
}

spec fn Leeway.taller(self, pixels: Int) -> Int {
  side_at(@preview.window.frame.height, @life(), @length(pixels)) - @preview.frame.height
}

// Whether the wall leaves room to grow by these pixels around the center.
spec fn Leeway.spares(self, wall: Wall, pixels: Int) -> Bool {
  match wall.side {
    :left => @wider(pixels) <= 2 * wall.distance + 1
    :right => @wider(pixels) <= 2 * wall.distance
    :up => @taller(pixels) <= 2 * wall.distance + 1
    :down => @taller(pixels) <= 2 * wall.distance
    :caption_left => true
    :caption_right => @wider(pixels) == 0 or 2 * wall.distance + 1 > @off_center()
  }
}

// Whether every limit does.
pub spec fn Leeway.centers(self, pixels: Int) -> Bool {
  @length(pixels) <= @life()
    and 0 <= @wider(pixels) <= pixels
    and 0 <= @taller(pixels) <= pixels
    and @spares(Wall { side: :left, distance: @left }, pixels)
    and @spares(Wall { side: :right, distance: @right }, pixels)
    and @spares(Wall { side: :up, distance: @up }, pixels)
    and @spares(Wall { side: :down, distance: @down }, pixels)
    and @spares(Wall { side: :caption_right, distance: @caption_right }, pixels)
}

// Neither side grows by more than the longer one does.
pub proof fn sides_lag(preview: Preview, pixels: Size) {
  spec real = preview.window.frame
  spec (life, length) = (long_side_of(real), long_side_of(preview.frame))

  claim 0
    <= side_at(real.width, life, length + pixels) - side_at(real.width, life, length)
    <= pixels
  claim 0
    <= side_at(real.height, life, length + pixels) - side_at(real.height, life, length)
    <= pixels
}

// Whether there's room to grow by these pixels, by sliding if need be.
pub spec fn Leeway.holds(self, pixels: Int) -> Bool {
  @length(pixels) <= @life() and @wider(pixels) <= @most_across() and @taller(pixels) <= @up + @down
}

// Whether a frame of this size has grown by these pixels.
spec fn Leeway.has_grown(self, width: Int, height: Int, pixels: Int) -> Bool {
  max(width, height) == @length(pixels)
    and width == @preview.frame.width + @wider(pixels)
    and height == @preview.frame.height + @taller(pixels)
}

// Whether `now` has that size, and is as near to centered as the limits allow.
pub spec fn Leeway.gives(self, now: Preview, pixels: Int) -> Bool {
  was = @preview.frame
  (wider, taller) = (now.frame.width - was.width, now.frame.height - was.height)
  @allows(now)
    and pixels >= 0
    and @holds(pixels)
    and @has_grown(now.frame.width, now.frame.height, pixels)
    and was.x - now.frame.x == @leftward(wider)
    and now.caption.x - @preview.caption.x == @caption_shift(wider)
    and was.y - now.frame.y == max(taller - @down, min(taller / 2, @up))
}

pub proof fn sides_only_move_out(
  leeway: Leeway,
  small: Preview,
  fewer: Int,
  large: Preview,
  more: Int,
) {
  require fewer <= more and leeway.gives(small, fewer) and leeway.gives(large, more)

  claim is_inside(small.frame, large.frame)
  claim if more <= fewer + 1 { is_caption_steady(large, small) }

  // The longer side doesn't shrink, so neither side does, and then no edge moves inward.
  prove long_side_of(small.frame) <= long_side_of(large.frame)

  sides_lag(small, long_side_of(large.frame) - long_side_of(small.frame))
  prove small.frame.width <= large.frame.width and small.frame.height <= large.frame.height
  if large.frame.width == small.frame.width + 1 {
    one_side_moves(leeway, large.frame.width - leeway.preview.frame.width)
  }
}

// A pixel of width goes to one side or the other, and the caption stays if it can.
proof fn one_side_moves(leeway: Leeway, wider: Int) {
  require 0 < wider <= leeway.most_across()

  claim 0 <= leeway.leftward(wider) - leeway.leftward(wider - 1) <= 1
  claim (wider + leeway.off_center()) % 2 == 0
    or leeway.caption_shift(wider) == leeway.caption_shift(wider - 1)
}

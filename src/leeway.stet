// Enlarges one preview within straight limits, which keep it off everything around it.
part proofs/leeway

import ./enlarging_rules {
  fits_among, has_length, has_room_to_grow, is_caption_steady, is_centered_on, is_enlargement,
}
import ./geometry { Extent, Length, Rect, doubled_center_x }
import ./preview { Preview }
import ./rules { is_above, is_in_reading_order, is_inside, is_left_of, is_miniature }
import ./size_rules { long_side_of, side_at }
import ./tile { longest_within, shrink }

// How far each side of a preview's frame may move outward, and how far its caption may move
// sideways. It doesn't depend on the pixels that are asked for, so an animation never jumps.
pub type Leeway {
  pub readonly preview: Preview,
  left: Length,
  right: Length,
  up: Length,
  down: Length,
  caption_left: Length,
  caption_right: Length,
}
  claim has_length(@preview, long_side_of(@preview.frame))

type Side = left | right | up | down | caption_left | caption_right

// From one coordinate to another.
type Distance = Int where -(1 << 32) < it < 1 << 32

// A limit on one side. The distance is negative if the preview is already past it.
data Wall { side: Side, distance: Distance }

// Whether something is straight beside, above or below the preview, or off one of its corners.
type Bearing = straight | diagonal

// The leeway of `preview`, which is the one at `at` or an enlargement of it, among the others.
pub fn Leeway.new(preview: Preview, previews: [Preview], at: Size, area: Rect) -> Leeway {
  require at < previews.size
  proved require is_in_reading_order(previews, 0) and preview.row == previews[at].row
  proved require is_inside(preview.bounds, area) and fits_among(preview, previews, at)
  proved require has_length(preview, long_side_of(preview.frame))
  claim result.preview == preview and result.stays_in(area) and result.stays_among(previews, at)
  claim every pixels: Size, gap: Length {
    if preview == previews[at]
        and is_in_reading_order(previews, gap)
        and has_room_to_grow(preview, pixels, area, gap) {
      result.centers(pixels)
    }
  }

  // So that a spec function may call it.
  claim never panics
  claim terminates

  var leeway = alone_in(area, preview)

  // It keeps its place in the row, even beside a preview that it could pass over or under.
  if previews.get(at - 1) is some(before) and before.row == preview.row {
    leeway.narrow(Wall { side: :left, distance: preview.frame.x - before.frame.right() })
  }

  if previews.get(at + 1) is some(after) and after.row == preview.row {
    leeway.narrow(Wall { side: :right, distance: after.frame.x - preview.frame.right() })
  }

  // What's straight ahead decides which way it slides, and so how it meets what's diagonal.
  guards_frame = is_frame_guarded(preview, previews[at])
  leeway.avoid_others(previews, at, :straight, guards_frame)
  leeway.avoid_others(previews, at, :diagonal, guards_frame)
  leeway
}

// A frame with no width or height overlaps nothing, so no obstacle can hem it in. Its first leeway
// still keeps it clear, so that it grows into empty space as any other would. When that runs out,
// its next pixel may be inside an obstacle, where no wall could part the two, so its later leeways
// only guard its caption.
fn is_frame_guarded(preview: Preview, ordinary: Preview) -> Bool {
  not preview.frame.is_empty() or preview == ordinary
}

// The leeway that the area gives it, if nothing else is there.
pub fn alone_in(area: Rect, preview: Preview) -> Leeway {
  proved require is_inside(preview.bounds, area)
    and has_length(preview, long_side_of(preview.frame))
  claim result.preview == preview and result.stays_in(area)
  claim every pixels: Size, gap: Length {
    if has_room_to_grow(preview, pixels, area, gap) { result.centers(pixels) }
  } by {
    sides_lag(preview, pixels)
  }

  Preview { frame, caption, .. } = preview
  Leeway {
    preview,
    left: frame.x - area.x,
    right: area.right() - frame.right(),
    up: frame.y - area.y,
    down: area.bottom() - caption.bottom(),
    caption_left: caption.x - area.x,
    caption_right: area.right() - caption.right(),
  }
}

// The nearest come first, since their walls usually keep it off the rest.
fn Leeway.avoid_others(
  edit self,
  previews: [Preview],
  at: Size,
  bearing: Bearing,
  guards_frame: Bool,
) {
  require at < previews.size
  proved require every i, other in previews {
    i == at or (@is_off(other.frame, guards_frame) and @is_off(other.caption, guards_frame))
  }

  claim @is_at_most(old self)
  claim if bearing is :diagonal {
    every i, other in previews { i == at or @stays_off(other) }
  }

  claim every pixels: Size {
    if (old self).centers(pixels) and every i, other in previews {
      i == at or are_spaced(@preview, other, (pixels + 1) / 2)
    } {
      @centers(pixels)
    }
  }

  for i in reverse 0..at { @avoid_preview(previews[i], bearing, guards_frame) }
  for i in at + 1..previews.size { @avoid_preview(previews[i], bearing, guards_frame) }
}

fn Leeway.avoid_preview(edit self, other: Preview, bearing: Bearing, guards_frame: Bool) {
  proved require @is_off(other.frame, guards_frame) and @is_off(other.caption, guards_frame)
  claim @is_at_most(old self)
  claim if bearing is :diagonal { @stays_off(other) }
  claim every pixels: Size {
    if (old self).centers(pixels) and are_spaced(@preview, other, (pixels + 1) / 2) {
      @centers(pixels)
    }
  }

  @avoid(other.frame, bearing, guards_frame)
  @avoid(other.caption, bearing, guards_frame)
}

// Keeps the caption, and the frame if that's guarded, off the obstacle, if it has this bearing.
fn Leeway.avoid(edit self, obstacle: Rect, bearing: Bearing, guards_frame: Bool) {
  proved require @is_off(obstacle, guards_frame)
  claim @is_at_most(old self)
  claim if bearing is :diagonal { @clears(obstacle) }
  claim every pixels: Size {
    if (old self).centers(pixels) and is_away_from(@preview.bounds, obstacle, (pixels + 1) / 2) {
      @centers(pixels)
    }
  }

  if obstacle.is_empty() { return }
  (frame, caption) = (@preview.frame, @preview.caption)
  if guards_frame {
    @heed_either(
      wall_across(frame, obstacle, :left, :right),
      wall_up_or_down(frame, obstacle),
      bearing,
    )
  }

  // A caption never rises.
  if not caption.is_empty() and obstacle.bottom() > caption.y {
    @heed_either(
      wall_across(caption, obstacle, :caption_left, :caption_right),
      wall_up_or_down(caption, obstacle),
      bearing,
    )
  }
}

fn wall_across(own: Rect, obstacle: Rect, left: Side, right: Side) -> Wall {
  if obstacle.right() <= own.x {
    return Wall { side: left, distance: own.x - obstacle.right() }
  }

  Wall { side: right, distance: obstacle.x - own.right() }
}

fn wall_up_or_down(own: Rect, obstacle: Rect) -> Wall {
  if obstacle.bottom() <= own.y {
    return Wall { side: :up, distance: own.y - obstacle.bottom() }
  }

  Wall { side: :down, distance: obstacle.y - own.bottom() }
}

// Either wall would keep it off an obstacle. One that's diagonal leaves a choice, which goes to the
// wall that the preview would reach last, since that's when it would hit the obstacle.
fn Leeway.heed_either(edit self, across: Wall, upright: Wall, bearing: Bearing) {
  proved require across.distance >= 0 or upright.distance >= 0
  claim @is_at_most(old self)
  claim if bearing is :diagonal { @is_within(across) or @is_within(upright) }
  claim every pixels: Size {
    if (old self).centers(pixels) and max(across.distance, upright.distance) >= (pixels + 1) / 2 {
      @centers(pixels)
    }
  }

  if @is_within(upright) or @is_within(across) { return }
  if across.distance < 0 {
    @narrow(upright)
  } else if upright.distance < 0 {
    @narrow(across)
  } else if bearing is :diagonal {
    @narrow(if @rank(across) > @rank(upright) { across } else { upright })
  }
}

fn Leeway.is_within(self, wall: Wall) -> Bool {
  wall.distance >= match wall.side {
    :left => @left
    :right => @right
    :up => @up
    :down => @down
    :caption_left => @caption_left
    :caption_right => @caption_right
  }
}

fn Leeway.narrow(edit self, wall: Wall) {
  require wall.distance >= 0
  claim @is_at_most(old self) and @is_within(wall)
  claim every pixels: Size {
    @centers(pixels) == ((old self).centers(pixels) and (old self).spares(wall, pixels))
  }

  if @is_within(wall) { return }
  match wall.side {
    :left => @left = wall.distance
    :right => @right = wall.distance
    :up => @up = wall.distance
    :down => @down = wall.distance
    :caption_left => @caption_left = wall.distance
    :caption_right => @caption_right = wall.distance
  }
}

// Higher is better: how long the preview gets before this wall would stop it or push it aside, and
// then how long it gets by sliding along the wall.
fn Leeway.rank(self, wall: Wall) -> (Length, Length) {
  require wall.distance >= 0
  claim every pixels: Size {
    if @centers(pixels) { (result.0 >= @length(pixels)) == @spares(wall, pixels) }
  }

  var walled = copy self
  walled.narrow(wall)
  (wider, taller) = (walled.most_across(), walled.up + walled.down)

  // A centered frame grows by twice a wall's distance before it reaches the wall, and by one more
  // pixel if the odd one goes the other way. That goes down, and to the right unless there's no
  // room there. A left wall is ranked with the extra pixel even then, which only sways a near tie.
  odd_to_left = if @is_odd_pixel_left() { 1 } else { 0 }
  undisturbed = match wall.side {
    :left => @longest(min(wider, 2 * wall.distance + 1), taller)
    :right => @longest(min(wider, 2 * wall.distance + odd_to_left), taller)
    :up => @longest(wider, min(taller, 2 * wall.distance + 1))
    :down => @longest(wider, min(taller, 2 * wall.distance))

    // Even the first odd pixel can nudge a caption to the right.
    :caption_right if walled.is_odd_pixel_left() and not @is_odd_pixel_left() => @longest(0, taller)
    :caption_left | :caption_right => @longest(wider, taller)
  }

  (undisturbed, @longest(wider, taller))
}

// How many pixels it has room to grow by.
pub fn Leeway.most_pixels(self) -> Size {
  claim every pixels: Size { @holds(pixels) == (pixels <= result) }

  @longest(@most_across(), @up + @down) - @preview.frame.extent().long_side()
}

pub fn Leeway.enlarge(self, pixels: Size) -> Preview {
  proved require @holds(pixels) and @fits_32_bits()
  claim @gives(result, pixels)
  claim every area: Rect {
    if @stays_in(area) { is_inside(result.bounds, area) }
  }

  claim if pixels == 0 {
    result.frame == @preview.frame and result.caption == @preview.caption
  }

  claim if @centers(pixels) {
    has_length(result, @length(pixels)) and is_centered_on(result.frame, @preview.frame)
  }

  (frame, picture) = (@preview.frame, @picture(pixels))
  (wider, taller) = (picture.width - frame.width, picture.height - frame.height)

  // Half of the growth goes to the left and half to the top, as far as there's leeway for that.
  (leftward, upward) = (@leftward(wider), (taller / 2).clamp(taller - @down, @up))
  @preview.reframed(
    Rect(frame.x - leftward, frame.y - upward, picture.width, picture.height),
    @caption_shift(wider),
  )
}

// The preview in a frame of the caller's choosing, if that and its caption are within the limits.
pub fn Leeway.in_frame(self, frame: Rect) -> Preview? {
  proved require @fits_32_bits() and is_miniature(frame.width, frame.height, @preview.window.frame)

  was = @preview.frame
  across = @centering_shift(frame.width - was.width, was.x - frame.x)
  is_allowed = was.x - frame.x <= @left
    and frame.right() - was.right() <= @right
    and was.y - frame.y <= @up
    and frame.bottom() - was.bottom() <= @down
    and -@caption_left <= across <= @caption_right

  if is_allowed { @preview.reframed(frame, across) } else { none }
}

fn Leeway.leftward(self, wider: Int) -> Int {
  require 0 <= wider <= @most_across()

  (wider / 2).clamp(
    max(wider - @right, (wider - @lean_right()).ceil_div(2)),
    min(@left, (wider + @lean_left()) / 2),
  )
}

// How far to the right the caption has gone. At every other width, only one place centers it. At
// the widths between, that place still does, so it stays there.
fn Leeway.caption_shift(self, wider: Int) -> Int {
  require 0 <= wider <= @most_across()

  if wider == 0 { return 0 }
  exact = wider - (wider + @off_center()) % 2
  @centering_shift(exact, @leftward(exact))
}

// The least move to the right that centers the caption, once the frame is this much wider and
// starts this much further left. Rounding toward zero is what makes it the least.
fn Leeway.centering_shift(self, wider: Distance, leftward: Distance) -> Int {
  (@off_center() + wider - 2 * leftward) / 2
}

// Its size with these pixels.
fn Leeway.picture(self, pixels: Size) -> Extent {
  proved require @holds(pixels)
  claim @has_grown(result.width, result.height, pixels)
  claim is_miniature(result.width, result.height, @preview.window.frame)
  claim result.width >= @preview.frame.width and result.height >= @preview.frame.height

  shrink(@preview.window.frame.extent(), @preview.frame.extent().long_side() + pixels)
}

// The longest that the preview can be if it only gets this much wider and taller.
fn Leeway.longest(self, wider: Int, taller: Int) -> Length {
  require 0 <= wider < 1 << 32 and 0 <= taller < 1 << 32
  claim @length(0) <= result <= @life()
  claim every pixels: Size {
    (@length(pixels) <= result)
      == (@length(pixels) <= @life() and @wider(pixels) <= wider and @taller(pixels) <= taller)
  }

  Preview { window, frame, .. } = @preview
  longest_within(window.frame.extent(), frame.width + wider, frame.height + taller)
}

fn Leeway.most_across(self) -> Int {
  min(@left + @right, min(2 * @left + @lean_right(), 2 * @right + @lean_left()))
}

// How much more the frame may grow on one side than on the other, since that drags its caption.
fn Leeway.lean_left(self) -> Int { 2 * @caption_left + 1 + @off_center() }
fn Leeway.lean_right(self) -> Int { 2 * @caption_right + 1 - @off_center() }

// Whether an odd pixel has to go to the left, for lack of room on the right.
fn Leeway.is_odd_pixel_left(self) -> Bool { @right == 0 or @lean_right() == 0 }

// In half pixels, from the caption's center to the frame's.
fn Leeway.off_center(self) -> Int {
  doubled_center_x(@preview.frame) - doubled_center_x(@preview.caption)
}

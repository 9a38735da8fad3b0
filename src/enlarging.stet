// Enlarges one preview until it has all of its pixels, or is hemmed in.
//
// A leeway takes it a long way at once, but its limits are straight lines, which can hold it back
// from something that it would have missed. So where a leeway runs out, this looks for one more
// pixel, and goes on from there with a new leeway.
part proofs/enlarging

import ./enlarging_rules {
  can_come_next, fits_among, has_length, has_room_to_grow, is_caption_steady, is_centered_on,
  is_enlargement, is_hemmed_in,
}
import ./geometry { Extent, Length, Rect }
import ./leeway { Leeway, allowed_fits, alone_in, sides_lag, sides_only_move_out }
import ./preview { Preview }
import ./rules { is_in_reading_order, is_inside, is_miniature }
import ./size_rules { long_side_of }
import ./tile { shrink }

// The preview at `at`, among the others.
pub type Selection {
  pub readonly previews: [Preview],
  pub readonly at: Size,
  pub readonly area: Rect,
}
  claim @at < @previews.size and is_in_reading_order(@previews, 0)
  claim @admits(@previews[@at])

pub fn Selection.new(previews: [Preview], at: Size, area: Rect) -> Selection {
  proved require at < previews.size and is_in_reading_order(previews, 0)
  proved require is_inside(previews[at].bounds, area)
  proved require has_length(previews[at], long_side_of(previews[at].frame))

  Selection { previews, at, area }
}

pub fn Selection.enlarge(self, pixels: Int) -> Preview {
  spec was = @previews[@at]

  require pixels >= 0
  claim @admits(result) and is_enlargement(result, was) and @leads_to(was, pixels, result)
  claim long_side_of(result.frame) <= long_side_of(was.frame) + pixels
  claim long_side_of(result.frame) == long_side_of(was.frame) + pixels
    or is_hemmed_in(result, @previews, @at, @area)
  claim if pixels == 0 { result.frame == was.frame and result.caption == was.caption }
  claim every gap: Length {
    if is_in_reading_order(@previews, gap) and has_room_to_grow(was, pixels, @area, gap) {
      has_length(result, long_side_of(was.frame) + pixels)
        and is_centered_on(result.frame, was.frame)
    }
  }

  var from = @previews[@at], wanted = pixels
  loop {
    decreases wanted
    invariant wanted >= 0 and @admits(from) and is_enlargement(from, was)
    invariant long_side_of(from.frame) + wanted == long_side_of(was.frame) + pixels
    invariant every gap: Length {
      if is_in_reading_order(@previews, gap) and has_room_to_grow(was, pixels, @area, gap) {
        from == was
      }
    }

    invariant every now: Preview {
      if @leads_to(from, wanted, now) { @leads_to(was, pixels, now) }
    }

    leeway = Leeway(from, @previews, @at, @area)
    most = leeway.most_pixels()
    prove every now: Preview {
      if leeway.allows(now) { fits_among(now, @previews, @at) }
    } by {
      allowed_fits(leeway, now, @previews, @at)
    }

    if wanted <= most { return leeway.enlarge(wanted) }
    stopped = leeway.enlarge(most)
    from = @one_pixel_longer(stopped) else return stopped
    wanted -= most + 1
  }
}

// It tries the left and the top first, since a leeway's first pixel goes the other way.
fn Selection.one_pixel_longer(self, was: Preview) -> Preview? {
  proved require @admits(was)
  claim if result is some(now) {
    @admits(now) and can_come_next(now, was, @previews, @at, @area)
  }

  claim if result is none { is_hemmed_in(was, @previews, @at, @area) }

  (frame, real) = (was.frame, was.window.frame.extent())
  if frame.extent().long_side() == real.long_side() { return none }
  picture = shrink(real, frame.extent().long_side() + 1)
  proof sides_lag(was, 1)
  prove every now: Preview {
    if can_come_next(now, was, @previews, @at, @area) {
      now.frame.width == picture.width and now.frame.height == picture.height
    }
  }

  (left, top) = (frame.right() - picture.width, frame.bottom() - picture.height)
  @placed(was, left, top, picture)
    else @placed(was, left, frame.y, picture)
    else @placed(was, frame.x, top, picture)
    else @placed(was, frame.x, frame.y, picture)
}

// The preview that would follow `was` with its frame here, if there's room for it and its caption.
// A leeway centers the caption and keeps both in the area, as it does for every other pixel. Only
// the other previews are tested here, by their own rectangles and not by walls.
fn Selection.placed(self, was: Preview, x: Int, y: Int, picture: Extent) -> Preview? {
  proved require @admits(was) and is_miniature(picture.width, picture.height, was.window.frame)
  claim if result is some(now) {
    is_at(now.frame, x, y, picture)
      and is_caption_steady(now, was)
      and is_inside(now.bounds, @area)
      and fits_among(now, @previews, @at)
      and (is_enlargement(now, was) or not is_inside(was.frame, now.frame))
  }

  claim every now: Preview {
    if is_at(now.frame, x, y, picture) and can_come_next(now, was, @previews, @at, @area) {
      result is not none
    }
  }

  frame = try Rect.of(x, y, picture.width, picture.height)
  moved = try alone_in(@area, was).in_frame(frame)
  if @has_room_for(moved) { moved } else { none }
}

fn Selection.has_room_for(self, now: Preview) -> Bool {
  claim result == fits_among(now, @previews, @at)

  // The nearest come first, since they're the likeliest to be in the way.
  for i in reverse 0..@at {
    other = @previews[i]
    if other.row == now.row and other.frame.right() > now.frame.x { return false }
    if collide(now, other) { return false }
  }

  for i in @at + 1..@previews.size {
    other = @previews[i]
    if other.row == now.row and now.frame.right() > other.frame.x { return false }
    if collide(now, other) { return false }
  }

  true
}

fn collide(a: Preview, b: Preview) -> Bool {
  a.bounds.overlaps(b.bounds)
    and [a.frame, a.caption].any(own => own.overlaps(b.frame) or own.overlaps(b.caption))
}

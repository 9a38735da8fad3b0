// Enlarges one preview into the empty space around it.
import ./geometry { Length, Rect, doubled_center_x }
import ./preview { Preview }
import ./tile { longest_within, shrink }

// How far each side of a preview's frame may move outward, and how far its caption may move
// sideways. It doesn't depend on the pixels that are asked for, so an animation never jumps.
pub type Leeway {
  preview: Preview,
  left: Length,
  right: Length,
  up: Length,
  down: Length,
  caption_left: Length,
  caption_right: Length,
}

pub fn Leeway.new(preview: Preview, area: Rect) -> Leeway {
  Preview { frame, caption, .. } = preview
  Leeway {
    preview,
    left: frame.x - area.x,
    right: area.right() - frame.right(),
    up: frame.y - area.y,
    down: area.bottom() - caption.bottom(),
    caption_left: caption.x - area.x,
    caption_right: area.right() - caption.right(),
  }
}

pub fn Leeway.enlarge(self, pixels: Int) -> Preview {
  Preview { window, frame, .. } = @preview
  long_side = frame.extent().long_side()
  longest = @longest(@most_across(), @up + @down)
  picture = shrink(window.frame.extent(), long_side + min(pixels, longest - long_side))
  (wider, taller) = (picture.width - frame.width, picture.height - frame.height)

  // Half of the growth goes to the left and half to the top, as far as there's leeway for that.
  leftward = (wider / 2).clamp(
    max(wider - @right, (wider - @lean_right()).ceil_div(2)),
    min(@left, (wider + @lean_left()) / 2),
  )

  upward = (taller / 2).clamp(taller - @down, @up)
  @preview.reframed(Rect(frame.x - leftward, frame.y - upward, picture.width, picture.height))
}

// The longest that the preview can be if it only gets this much wider and taller.
fn Leeway.longest(self, wider: Int, taller: Int) -> Length {
  Preview { window, frame, .. } = @preview
  longest_within(window.frame.extent(), frame.width + wider, frame.height + taller)
}

fn Leeway.most_across(self) -> Int {
  min(@left + @right, min(2 * @left + @lean_right(), 2 * @right + @lean_left()))
}

// How much more the frame may grow on one side than on the other, since that drags its caption.
fn Leeway.lean_left(self) -> Int { 2 * @caption_left + 1 + @off_center() }
fn Leeway.lean_right(self) -> Int { 2 * @caption_right + 1 - @off_center() }

// In half pixels, from the caption's center to the frame's.
fn Leeway.off_center(self) -> Int {
  doubled_center_x(@preview.frame) - doubled_center_x(@preview.caption)
}

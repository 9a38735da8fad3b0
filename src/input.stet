// What a caller passes in.
import ./geometry { Extent, Length, Rect }

pub data Window {
  // Any number that no other window in the overview has.
  id: Int,
  // Where the window really is.
  frame: Rect,
  // The room that its title needs, below the preview. Captions aren't scaled.
  caption: Extent = Extent(0, 0),
  // Windows with the same number, such as one application's, are kept near each other.
  group: Int? = none,
}

pub fn share_a_group(a: Window, b: Window) -> Bool { a.group is not none and a.group == b.group }

pub data Options {
  // The least space between two windows' previews or captions.
  gap: Length = 24,
  // The space between a preview and its own caption.
  caption_gap: Length = 6,
  // No preview's longer side is shrunk below this, unless all are.
  recognizable_size: Length = 160,
  // If this is set, a caption is cut to this width or its preview's, whichever is greater.
  trim_captions_to: Length? = none,
}

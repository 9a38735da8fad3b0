import ./geometry { Rect }
import ./input { Options, Window }
import ./tile { Sizer }

type Side = Int where 0 <= it <= 9

// The height of those rows, or none if one of them is too wide.
fn height_of(tiles: [Tile], breaks: [Size], max_width: Int, gap: Int) -> Int? {
  var height = -gap
  for row in 0..=breaks.size {
    members = tiles[(breaks.get(row - 1) else 0)..(breaks.get(row) else tiles.size)]
    if members.sum(tile => tile.width) + gap * (members.size - 1) > max_width { return none }
    height += gap + (members.map(tile => tile.height).max() else panic("an empty row"))
  }

  height
}

test "no other breaks are tighter" (sizes: [(Side, Side); 7], half_width: Side, gap: Side) {
  width = 2 * half_width + 7
  sizer = Sizer { life_size: 9, options: Options {} }
  tiles = sizes.map(((w, h)) => sizer.tile(Window { id: 0, frame: Rect(0, 0, w, h) }, 9))
  var heights = List<Int>()
  for choice in 0..64 {
    var breaks = List<Size>()
    for at in 0..6 {
      if ((choice >> at) & 1) == 1 { breaks.push(at + 1) }
    }

    if height_of(tiles, breaks, width, gap) is some(height) { heights.push(height) }
  }

  least = heights.min() else {
    expect tightest_breaks(tiles, Extent(width, 1000), gap) is none
    return
  }

  expect tightest_breaks(tiles, Extent(width, least), gap) is some(found)
    and height_of(tiles, found, width, gap) == least

  if least > 0 {
    expect tightest_breaks(tiles, Extent(width, least - 1), gap) is none
  }
}

type Side = Int where 0 <= it <= 9

// The height of those rows, or none if one of them is too wide.
fn rows_height(blocks: [Block], breaks: [Size], max_width: Int, gap: Int) -> Int? {
  var height = -gap
  for row in 0..=breaks.size {
    members = blocks[(breaks.get(row - 1) else 0)..(breaks.get(row) else blocks.size)]
    if members.sum(block => block.width) + gap * (members.size - 1) > max_width { return none }
    height += gap + (members.map(block => block.height).max() else panic("an empty row"))
  }

  height
}

test "no other breaks are tighter" (sizes: [(Side, Side); 7], half_width: Side, gap: Side) {
  width = 2 * half_width + 7
  blocks = sizes.map(((w, h)) => Block { width: w, height: h })
  var heights = List<Int>()
  for choice in 0..64 {
    var breaks = List<Size>()
    for at in 0..6 {
      if ((choice >> at) & 1) == 1 { breaks.push(at + 1) }
    }

    if rows_height(blocks, breaks, width, gap) is some(height) { heights.push(height) }
  }

  least = heights.min() else {
    expect tightest_breaks(blocks, Extent(width, 1000), gap) is none
    return
  }

  expect tightest_breaks(blocks, Extent(width, least), gap) is some(found)
    and rows_height(blocks, found, width, gap) == least

  if least > 0 {
    expect tightest_breaks(blocks, Extent(width, least - 1), gap) is none
  }
}

// What it means for a cut into rows to fit. These terms share no code with what they judge.
import ./geometry { Extent }
import ./wrap { Block }

// A cut lists where each row after the first starts. No row is empty.
pub spec fn is_cut(breaks: [Size], count: Int) -> Bool {
  count > 0 and every j, at in breaks {
    0 < at < count and every i in 0..j { breaks[i] < at }
  }
}

// The row after the last starts at the end.
pub spec fn row_start(breaks: [Size], row: Int, count: Int) -> Int {
  if row <= 0 { 0 } else if row > breaks.size { count } else { breaks[row - 1] }
}

// The width of the blocks from `start` to `end`, with a gap after each.
pub spec fn width_of(blocks: [Block], start: Int, end: Int, gap: Int) -> Int {
  if 0 <= start <= end <= blocks.size {
    blocks[start..end].sum(block => block.width + gap)
  } else {
    0
  }
}

// The height of the tallest of them.
pub spec fn height_of(blocks: [Block], start: Int, end: Int) -> Int {
  decreases end
  claim result >= 0
  claim if 0 <= start and end <= blocks.size {
    (every i in start..end { blocks[i].height <= result })
      and (result == 0 or any i in start..end { blocks[i].height == result })
  }

  if not (0 <= start < end <= blocks.size) { return 0 }
  max(height_of(blocks, start, end - 1), blocks[end - 1].height)
}

pub spec fn row_width(blocks: [Block], breaks: [Size], row: Int, gap: Int) -> Int {
  width_of(
    blocks,
    row_start(breaks, row, blocks.size),
    row_start(breaks, row + 1, blocks.size),
    gap,
  )
}

pub spec fn row_height(blocks: [Block], breaks: [Size], row: Int) -> Int {
  height_of(blocks, row_start(breaks, row, blocks.size), row_start(breaks, row + 1, blocks.size))
}

// The height of the first few rows, with a gap after each.
pub spec fn stack_height(blocks: [Block], breaks: [Size], rows: Int, gap: Int) -> Int {
  if rows <= 0 { return 0 }
  stack_height(blocks, breaks, rows - 1, gap) + row_height(blocks, breaks, rows - 1) + gap
}

// Whether these rows fit in the room, with a gap between any two blocks and any two rows.
pub spec fn rows_fit(blocks: [Block], breaks: [Size], room: Extent, gap: Int) -> Bool {
  is_cut(breaks, blocks.size)
    and stack_height(blocks, breaks, breaks.size + 1, gap) - gap <= room.height
    and every row in 0..breaks.size + 1 { row_width(blocks, breaks, row, gap) - gap <= room.width }
}

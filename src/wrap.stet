// Breaks blocks into rows, as words are broken into lines.
import ./geometry { Extent, Length }

// The room that's taken by one tile, or by several that have to share a row.
pub data Block { width: Size, height: Size }

// The best way to wrap the first few blocks. Its height counts a gap after every row.
type Prefix { height: Int, last_row_start: Size }

// Returns where to start each row after the first, so that the rows are as short as possible in
// total. Returns none if no rows that keep the blocks in this order fit in the room.
pub fn tightest_breaks(blocks: [Block], room: Extent, gap: Length) -> List<Size>? {
  if blocks.any(block => block.width > room.width) { return none }
  prefixes = best_prefixes(blocks, room.width, gap)
  if prefixes[blocks.size].height - gap > room.height { return none }

  var breaks = List<Size>(), start = prefixes[blocks.size].last_row_start
  while start > 0 {
    decreases start

    breaks.push(start)
    start = prefixes[start].last_row_start
  }

  breaks.reversed()
}

fn best_prefixes(blocks: [Block], max_width: Length, gap: Length) -> List<Prefix> {
  claim every i in 1..result.size { result[i].last_row_start < i }

  reach = reaches(blocks)
  var prefixes: List<Prefix> = [Prefix { height: 0, last_row_start: 0 }]
  var earliest = 0, width = -gap
  for last, block in blocks {
    width += gap + block.width
    while width > max_width {
      decreases blocks.size - earliest

      width -= blocks[earliest].width + gap
      earliest += 1
    }

    // Fewer blocks never need more height. So for each block that could be the last row's tallest,
    // only the earliest start is worth trying.
    var best = Prefix { height: Int.max_value(), last_row_start: last }, tallest = last
    while tallest >= earliest {
      decreases tallest + 1

      start = max(reach[tallest], earliest)
      height = prefixes[start].height + blocks[tallest].height + gap
      if height < best.height { best = Prefix { height, last_row_start: start } }
      tallest = start - 1
    }

    prefixes.push(best)
  }

  prefixes
}

// For each block, how far back a row can start without taking in a taller one.
fn reaches(blocks: [Block]) -> List<Size> {
  claim every i, start in result { start <= i }

  var reach = List<Size>()
  for at, block in blocks {
    invariant reach.size == at and every i, each in reach { each <= i }

    var start = at
    while start > 0 and blocks[start - 1].height <= block.height {
      decreases start

      start = reach[start - 1]
    }

    reach.push(start)
  }

  reach
}

// Breaks blocks into rows, as words are broken into lines.
part proofs/wrap

import ./cut_rules {
  height_of, is_cut, row_height, row_start, row_width, rows_fit, stack_height, width_of,
}
import ./geometry { Extent, Length }

// The room that's taken by one tile, or by several that have to share a row.
pub data Block { width: Size, height: Size }

// The best way to wrap the first few blocks. Its height counts a gap after every row.
type Prefix { height: Size, last_row_start: Size }

// Returns where to start each row after the first, so that the rows are as short as possible in
// total. Returns none if no rows that keep the blocks in this order fit in the room.
pub fn tightest_breaks(blocks: [Block], room: Extent, gap: Length) -> List<Size>? {
  proved require not blocks.is_empty()
  claim if result is some(breaks) { rows_fit(blocks, breaks, room, gap) }
  claim if result is none {
    every breaks: List<Size> { not rows_fit(blocks, breaks, room, gap) }
  }

  if blocks.find_where(block => block.width > room.width) is some(at) {
    prove every breaks: List<Size> { not rows_fit(blocks, breaks, room, gap) } by {
      wide_block_never_fits(blocks, breaks, room, gap, at)
    }

    return none
  }

  prefixes = best_prefixes(blocks, room, gap)
  if prefixes[blocks.size].height - gap > room.height {
    prove every breaks: List<Size> { not rows_fit(blocks, breaks, room, gap) } by {
      no_cut_is_shorter(blocks, prefixes, breaks, room, gap, breaks.size + 1)
    }

    return none
  }

  breaks = trace_back(prefixes)
  proof traced_rows_fit(blocks, prefixes, breaks, room, gap)
  breaks
}

// Follows the last rows' starts, from the end back to the first row.
inline fn trace_back(prefixes: [Prefix]) -> List<Size> {
  proved require prefixes.size > 1
    and every i in 1..prefixes.size { prefixes[i].last_row_start < i }
  claim is_traced(result, prefixes)

  count = prefixes.size - 1
  var breaks = List<Size>(), start = prefixes[count].last_row_start
  while start > 0 {
    decreases start
    invariant start < count and start == prefixes[breaks.last() else count].last_row_start
    invariant every j, at in breaks {
      start < at < count and every i in 0..j { breaks[i] > at }
    }

    invariant every j, at in breaks {
      at == prefixes[if j == 0 { count } else { breaks[j - 1] }].last_row_start
    }

    breaks.push(start)
    start = prefixes[start].last_row_start
  }

  breaks.reversed()
}

fn best_prefixes(blocks: [Block], room: Extent, gap: Length) -> List<Prefix> {
  proved require every block in blocks { block.width <= room.width }
  claim result.size == blocks.size + 1 and are_best(result, blocks, room, gap)
  claim every i in 1..result.size { result[i].last_row_start < i }

  reach = reaches(blocks)
  var prefixes: List<Prefix> = [Prefix { height: 0, last_row_start: 0 }]
  var earliest = 0, width = -gap
  for last, block in blocks {
    invariant prefixes.size == last + 1 and are_best(prefixes, blocks, room, gap)
    invariant 0 <= earliest <= last and width == width_of(blocks, earliest, last, gap) - gap
    invariant width <= room.width
    invariant every i in 1..prefixes.size { prefixes[i].last_row_start < i }
    invariant earliest == 0 or width_of(blocks, earliest - 1, last, gap) - gap > room.width

    width += gap + block.width
    while width > room.width {
      decreases blocks.size - earliest
      invariant 0 <= earliest <= last and width == width_of(blocks, earliest, last + 1, gap) - gap
      invariant earliest == 0 or width_of(blocks, earliest - 1, last + 1, gap) - gap > room.width

      width -= blocks[earliest].width + gap
      earliest += 1
    }

    next = next_prefix(prefixes, blocks, reach, earliest, room, gap)
    proof still_best(prefixes, next, blocks, earliest, room, gap)
    prefixes.push(next)
  }

  prefixes
}

// The best way to wrap one more block, if the last row can't start before `earliest`.
inline fn next_prefix(
  prefixes: [Prefix],
  blocks: [Block],
  reach: [Size],
  earliest: Size,
  room: Extent,
  gap: Length,
) -> Prefix {
  proved require earliest < prefixes.size <= blocks.size and are_reaches(reach, blocks)
  proved require is_rising(prefixes)
  claim earliest <= result.last_row_start < prefixes.size
  claim result.height == too_tall(room, gap)
    or (result.height < too_tall(room, gap)
      and result.height
        == with_last_row(prefixes, blocks, result.last_row_start, prefixes.size, gap))
  claim every start in earliest..prefixes.size {
    result.height <= with_last_row(prefixes, blocks, start, prefixes.size, gap)
  }

  // All heights that don't fit count as the least of them, so that they can't add up without limit.
  last = prefixes.size - 1
  var best = Prefix { height: room.height + gap + 1, last_row_start: last }, tallest = last

  // Fewer blocks never need more height. So for each block that could be the last row's tallest,
  // only the earliest start is worth trying.
  while tallest >= earliest {
    decreases tallest + 1
    invariant tallest < earliest
      or every i in tallest..last + 1 { blocks[i].height <= blocks[tallest].height }

    // No start that has been passed would give shorter rows.
    invariant every start in tallest + 1..last + 1 {
      best.height <= with_last_row(prefixes, blocks, start, last + 1, gap)
    }

    start = max(reach[tallest], earliest)

    // Every start from there to this block gives a last row of the same height.
    prove every i in start..tallest + 1 { height_of(blocks, i, last + 1) == blocks[tallest].height }
    height = prefixes[start].height + blocks[tallest].height + gap
    if height < best.height { best = Prefix { height, last_row_start: start } }
    tallest = start - 1
  }

  best
}

// For each block, how far back a row can start without taking in a taller one.
fn reaches(blocks: [Block]) -> List<Size> {
  claim are_reaches(result, blocks)
  claim every i, start in result { start <= i }

  var reach = List<Size>()
  for at, block in blocks {
    invariant reach.size == at and every i, each in reach { each <= i }
    invariant every i, each in reach { is_reach(each, blocks, i) }

    var start = at
    while start > 0 and blocks[start - 1].height <= block.height {
      decreases start

      start = reach[start - 1]
    }

    reach.push(start)
  }

  reach
}

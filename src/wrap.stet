// Breaks blocks into rows, as words are broken into lines.
part proofs/wrap

import ./cut_rules {
  height_of, is_cut, row_height, row_start, row_width, rows_fit, stack_height, width_of,
}
import ./geometry { Extent, Length }

// The room that's taken by one tile, or by several that have to share a row.
pub data Block { width: Size, height: Size }

// The best way to wrap the first few blocks. Its height counts a gap after every row.
type Prefix { height: Size, last_row_start: Size }

// The best way to wrap the blocks up to one of them, if their last row starts at `from` or later.
// It's the best of this many candidates, one for each block that could be that row's tallest.
type Choice { from: Size, candidates: Size, best: Prefix }

// Returns where to start each row after the first, so that the rows are as short as possible in
// total. Returns none if no rows that keep the blocks in this order fit in the room.
pub fn tightest_breaks(blocks: [Block], room: Extent, gap: Length) -> List<Size>? {
  proved require not blocks.is_empty()
  claim if result is some(breaks) { rows_fit(blocks, breaks, room, gap) }
  claim if result is none {
    every breaks: List<Size> { not rows_fit(blocks, breaks, room, gap) }
  }

  if blocks.find_where(block => block.width > room.width) is some(at) {
    prove every breaks: List<Size> { not rows_fit(blocks, breaks, room, gap) } by {
      wide_block_never_fits(blocks, breaks, room, gap, at)
    }

    return none
  }

  prefixes = best_prefixes(blocks, room, gap)
  if prefixes[blocks.size].height - gap > room.height {
    prove every breaks: List<Size> { not rows_fit(blocks, breaks, room, gap) } by {
      no_cut_is_shorter(blocks, prefixes, breaks, room, gap, breaks.size + 1)
    }

    return none
  }

  breaks = trace_back(prefixes)
  proof traced_rows_fit(blocks, prefixes, breaks, room, gap)
  breaks
}

// Follows the last rows' starts, from the end back to the first row.
inline fn trace_back(prefixes: [Prefix]) -> List<Size> {
  proved require prefixes.size > 1
    and every i in 1..prefixes.size { prefixes[i].last_row_start < i }
  claim is_traced(result, prefixes)

  count = prefixes.size - 1
  var breaks = List<Size>(), start = prefixes[count].last_row_start
  while start > 0 {
    decreases start
    invariant start < count and start == prefixes[breaks.last() else count].last_row_start
    invariant every j, at in breaks {
      start < at < count and every i in 0..j { breaks[i] > at }
    }

    invariant every j, at in breaks {
      at == prefixes[if j == 0 { count } else { breaks[j - 1] }].last_row_start
    }

    breaks.push(start)
    start = prefixes[start].last_row_start
  }

  breaks.reversed()
}

fn best_prefixes(blocks: [Block], room: Extent, gap: Length) -> List<Prefix> {
  proved require every block in blocks { block.width <= room.width }
  claim result.size == blocks.size + 1 and are_best(result, blocks, room, gap)
  claim every i in 1..result.size { result[i].last_row_start < i }

  reach = reaches(blocks)
  var prefixes: List<Prefix> = [Prefix { height: 0, last_row_start: 0 }]
  var shortcuts = List<Choice>(), earliest = 0, width = -gap
  for last, block in blocks {
    // The later invariants imply these three, but `stet add` needs them to see that the loops end.
    invariant shortcuts.size == last and prefixes.size == last + 1
    invariant every i, each in shortcuts { each.from <= i and each.best.last_row_start <= i }
    invariant every i in 1..prefixes.size { prefixes[i].last_row_start < i }

    invariant are_shortcuts(shortcuts, prefixes, blocks, room, gap)
    invariant are_best(prefixes, blocks, room, gap)
    invariant 0 <= earliest <= last and width == width_of(blocks, earliest, last, gap) - gap
    invariant width <= room.width
    invariant earliest == 0 or width_of(blocks, earliest - 1, last, gap) - gap > room.width

    width += gap + block.width
    while width > room.width {
      decreases blocks.size - earliest
      invariant 0 <= earliest <= last and width == width_of(blocks, earliest, last + 1, gap) - gap
      invariant earliest == 0 or width_of(blocks, earliest - 1, last + 1, gap) - gap > room.width

      width -= blocks[earliest].width + gap
      earliest += 1
    }

    shortcuts.push(next_shortcut(shortcuts, prefixes, blocks, reach, room, gap))
    next = next_prefix(shortcuts, prefixes, blocks, reach, earliest, room, gap)
    proof still_best(prefixes, next, blocks, earliest, room, gap)
    prefixes.push(next)
  }

  prefixes
}

// The best way to wrap one more block, if the last row can't start before `earliest`.
inline fn next_prefix(
  shortcuts: [Choice],
  prefixes: [Prefix],
  blocks: [Block],
  reach: [Size],
  earliest: Size,
  room: Extent,
  gap: Length,
) -> Prefix {
  proved require earliest < prefixes.size <= blocks.size and are_reaches(reach, blocks)
  proved require is_rising(prefixes) and shortcuts.size == prefixes.size
  proved require are_shortcuts(shortcuts, prefixes, blocks, room, gap)
  claim is_best_from(result, earliest, prefixes.size, prefixes, blocks, room, gap)

  last = prefixes.size - 1
  var choice = candidate(last, max(reach[last], earliest), prefixes, blocks, room, gap)
  while choice.from > earliest {
    decreases choice.from
    invariant choice.from >= earliest and is_choice(choice, last, prefixes, blocks, room, gap)
    invariant choice.from == earliest or follows_taller(choice.from, last, blocks)

    tallest = choice.from - 1
    further = if shortcuts[tallest].from >= earliest {
      shortcuts[tallest]
    } else {
      candidate(tallest, max(reach[tallest], earliest), prefixes, blocks, room, gap)
    }

    choice = joined(choice, further)
  }

  choice.best
}

// Where heights keep falling, every block in a row is a candidate. So each block keeps the best of
// 1, 3, 7 or more of them, as in a skew binary list, and a few such shortcuts cover any row.
fn next_shortcut(
  shortcuts: [Choice],
  prefixes: [Prefix],
  blocks: [Block],
  reach: [Size],
  room: Extent,
  gap: Length,
) -> Choice {
  proved require shortcuts.size + 1 == prefixes.size <= blocks.size and are_reaches(reach, blocks)
  proved require is_rising(prefixes) and are_shortcuts(shortcuts, prefixes, blocks, room, gap)
  claim is_shortcut(result, shortcuts.size, prefixes, blocks, room, gap)

  last = shortcuts.size
  own = candidate(last, reach[last], prefixes, blocks, room, gap)
  near = shortcuts.get(own.from - 1) else return own
  far = shortcuts.get(near.from - 1) else return own
  if near.candidates != far.candidates { return own }
  joined(joined(own, near), far)
}

// Fewer blocks never need more height. So of the last rows in which this block is the tallest, only
// the one with the earliest start is worth trying.
fn candidate(
  tallest: Size,
  start: Size,
  prefixes: [Prefix],
  blocks: [Block],
  room: Extent,
  gap: Length,
) -> Choice {
  proved require start <= tallest < prefixes.size <= blocks.size and is_rising(prefixes)
  proved require every i in start..tallest { blocks[i].height <= blocks[tallest].height }
  claim result.from == start
  claim is_choice(result, tallest, prefixes, blocks, room, gap)

  // Every start from there to this block gives a last row of the same height.
  prove every i in start..tallest + 1 {
    height_of(blocks, i, tallest + 1) == blocks[tallest].height
  }

  // All heights that don't fit count as the least of them, so that they can't add up without limit.
  height = min(prefixes[start].height + blocks[tallest].height + gap, room.height + gap + 1)
  Choice { from: start, candidates: 1, best: Prefix { height, last_row_start: start } }
}

// A row that takes in a taller block is as tall as it would be if it ended there, so a choice that
// was made for that block still holds. A tie goes to the later start.
fn joined(later: Choice, earlier: Choice) -> Choice {
  proved require later.candidates + earlier.candidates <= 1 << 56

  Choice {
    from: earlier.from,
    candidates: later.candidates + earlier.candidates,
    best: if earlier.best.height < later.best.height { earlier.best } else { later.best },
  }
}

// For each block, how far back a row can start without taking in a taller one.
fn reaches(blocks: [Block]) -> List<Size> {
  claim are_reaches(result, blocks)
  claim every i, start in result { start <= i }

  var reach = List<Size>()
  for at, block in blocks {
    invariant reach.size == at and every i, each in reach { each <= i }
    invariant every i, each in reach { is_reach(each, blocks, i) }

    var start = at
    while start > 0 and blocks[start - 1].height <= block.height {
      decreases start

      start = reach[start - 1]
    }

    reach.push(start)
  }

  reach
}

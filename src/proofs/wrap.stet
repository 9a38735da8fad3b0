// Why the rows that wrap.stet finds fit, and why no others do if it finds none.
part of wrap

spec fn too_tall(room: Extent, gap: Int) -> Int { room.height + gap + 1 }

spec fn is_reach(start: Int, blocks: [Block], at: Int) -> Bool {
  0 <= start <= at < blocks.size
    and (start == 0 or blocks[start - 1].height > blocks[at].height)
    and every i in start..at { blocks[i].height <= blocks[at].height }
}

spec fn are_reaches(reach: [Size], blocks: [Block]) -> Bool {
  reach.size == blocks.size and every at, start in reach { is_reach(start, blocks, at) }
}

// The height of the first `end` blocks, if their last row starts at `start`.
spec fn with_last_row(prefixes: [Prefix], blocks: [Block], start: Int, end: Int, gap: Int) -> Int {
  (prefixes.get(start)?.height else 0) + height_of(blocks, start, end) + gap
}

spec fn is_rising(prefixes: [Prefix]) -> Bool {
  every j in 0..prefixes.size {
    every i in 0..j { prefixes[i].height <= prefixes[j].height }
  }
}

// Whether the prefix at `end` has a last row that fits across, and the height that follows from it.
spec fn is_achieved(prefixes: [Prefix], blocks: [Block], end: Int, room: Extent, gap: Int) -> Bool {
  Prefix { height, last_row_start: start } = prefixes.get(end) else return false
  start < end
    and width_of(blocks, start, end, gap) - gap <= room.width
    and height == min(too_tall(room, gap), with_last_row(prefixes, blocks, start, end, gap))
}

// Whether no other last row that fits across would make it shorter.
spec fn is_unbeaten(prefixes: [Prefix], blocks: [Block], end: Int, room: Extent, gap: Int) -> Bool {
  prefix = prefixes.get(end) else return false
  every start in 0..end {
    width_of(blocks, start, end, gap) - gap > room.width
      or prefix.height <= with_last_row(prefixes, blocks, start, end, gap)
  }
}

spec fn are_best(prefixes: [Prefix], blocks: [Block], room: Extent, gap: Int) -> Bool {
  prefixes.size > 0
    and prefixes[0].height == 0
    and is_rising(prefixes)
    and (every end in 1..prefixes.size { is_achieved(prefixes, blocks, end, room, gap) })
    and every end in 1..prefixes.size { is_unbeaten(prefixes, blocks, end, room, gap) }
}

// Whether this is the best way to wrap the first `end` blocks, of those whose last row starts at
// `from` or later.
spec fn is_best_from(
  prefix: Prefix,
  from: Int,
  end: Int,
  prefixes: [Prefix],
  blocks: [Block],
  room: Extent,
  gap: Int,
) -> Bool {
  0 <= from <= prefix.last_row_start < end <= prefixes.size
    and end <= blocks.size
    and prefix.height
      == min(too_tall(room, gap), with_last_row(prefixes, blocks, prefix.last_row_start, end, gap))
    and every start in from..end {
      prefix.height <= with_last_row(prefixes, blocks, start, end, gap)
    }
}

spec fn is_choice(
  choice: Choice,
  last: Int,
  prefixes: [Prefix],
  blocks: [Block],
  room: Extent,
  gap: Int,
) -> Bool {
  choice.candidates <= last + 1 - choice.from
    and is_best_from(choice.best, choice.from, last + 1, prefixes, blocks, room, gap)
}

// Whether the block before `from`, if there is one, is as tall as any from there to `last`.
spec fn follows_taller(from: Int, last: Int, blocks: [Block]) -> Bool {
  0 <= from <= last < blocks.size
    and (from == 0 or every i in from..last + 1 { blocks[i].height <= blocks[from - 1].height })
}

spec fn is_shortcut(
  choice: Choice,
  last: Int,
  prefixes: [Prefix],
  blocks: [Block],
  room: Extent,
  gap: Int,
) -> Bool {
  is_choice(choice, last, prefixes, blocks, room, gap) and follows_taller(choice.from, last, blocks)
}

spec fn are_shortcuts(
  shortcuts: [Choice],
  prefixes: [Prefix],
  blocks: [Block],
  room: Extent,
  gap: Int,
) -> Bool {
  every last, choice in shortcuts { is_shortcut(choice, last, prefixes, blocks, room, gap) }
}

spec fn is_traced(breaks: [Size], prefixes: [Prefix]) -> Bool {
  count = prefixes.size - 1
  is_cut(breaks, count) and every row in 0..breaks.size + 1 {
    prefixes[row_start(breaks, row + 1, count)].last_row_start == row_start(breaks, row, count)
  }
}

proof fn part_is_narrower(blocks: [Block], start: Int, from: Int, to: Int, end: Int, gap: Length) {
  require 0 <= start <= from <= to <= end <= blocks.size
  claim width_of(blocks, from, to, gap) <= width_of(blocks, start, end, gap)
}

// The best last row that starts at `earliest` or later is the best of all, as the others are too
// wide.
proof fn still_best(
  prefixes: [Prefix],
  next: Prefix,
  blocks: [Block],
  earliest: Int,
  room: Extent,
  gap: Length,
) {
  spec end = prefixes.size

  require are_best(prefixes, blocks, room, gap)
    and 0 <= earliest <= next.last_row_start < end <= blocks.size
  require width_of(blocks, earliest, end, gap) - gap <= room.width
  require earliest == 0 or width_of(blocks, earliest - 1, end, gap) - gap > room.width
  require next.height <= too_tall(room, gap)
  require next.height == too_tall(room, gap)
    or next.height == with_last_row(prefixes, blocks, next.last_row_start, end, gap)
  require every start in earliest..end {
    next.height <= with_last_row(prefixes, blocks, start, end, gap)
  }

  claim are_best(prefixes + [next], blocks, room, gap)

  prove every from in 0..earliest { width_of(blocks, from, end, gap) - gap > room.width }

  prove prefixes[end - 1].height <= next.height
  prove is_rising(prefixes + [next])
  prove is_achieved(prefixes + [next], blocks, end, room, gap)
  prove is_unbeaten(prefixes + [next], blocks, end, room, gap)
}

proof fn wide_block_never_fits(
  blocks: [Block],
  breaks: [Size],
  room: Extent,
  gap: Length,
  at: Int,
) {
  require 0 <= at < blocks.size and blocks[at].width > room.width
  claim not rows_fit(blocks, breaks, room, gap)

  if is_cut(breaks, blocks.size) {
    row = breaks.find_where(start => start > at) else breaks.size
    part_is_narrower(
      blocks,
      row_start(breaks, row, blocks.size),
      at,
      at + 1,
      row_start(breaks, row + 1, blocks.size),
      gap,
    )
    prove row_width(blocks, breaks, row, gap) - gap > room.width
  }
}

// The first few rows of any cut that fits are at least as tall as the best prefix that ends there.
proof fn no_cut_is_shorter(
  blocks: [Block],
  prefixes: [Prefix],
  breaks: [Size],
  room: Extent,
  gap: Length,
  rows: Int,
) {
  require prefixes.size == blocks.size + 1 and are_best(prefixes, blocks, room, gap)
  require 0 <= rows <= breaks.size + 1
  decreases rows
  claim if rows_fit(blocks, breaks, room, gap) {
    prefixes[row_start(breaks, rows, blocks.size)].height <= stack_height(blocks, breaks, rows, gap)
  }

  if rows > 0 and rows_fit(blocks, breaks, room, gap) {
    no_cut_is_shorter(blocks, prefixes, breaks, room, gap, rows - 1)
  }
}

proof fn traced_rows_fit(
  blocks: [Block],
  prefixes: [Prefix],
  breaks: [Size],
  room: Extent,
  gap: Length,
) {
  require prefixes.size == blocks.size + 1 and are_best(prefixes, blocks, room, gap)
  require is_traced(breaks, prefixes) and prefixes[blocks.size].height < too_tall(room, gap)
  claim rows_fit(blocks, breaks, room, gap)

  prove every rows in 0..breaks.size + 2 {
    stack_height(blocks, breaks, rows, gap) == prefixes[row_start(breaks, rows, blocks.size)].height
  }
}

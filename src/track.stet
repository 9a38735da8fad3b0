// Makes room along one axis, by sliding what's there as little as it can. It parts the previews in
// a row, and the rows on the screen.
part proofs/track

import ./geometry { Coordinate, Length }

// What's taken up by one preview, or by a row of `count` previews that move together.
pub data Span { start: Coordinate, end: Coordinate, count: Size } where start <= end

// The room that's left once each span has a gap after it.
type Slack = Int where 0 <= it < 1 << 32
type Total = i128 where 0 <= it <= 1 << 88

type Cost = i128 where 0 <= it <= 1 << 92

// A coordinate that has been moved by a few lengths.
pub type Position = Int where -(1 << 36) <= it <= 1 << 36

// Where a span starts, and what lies before it: the slack, the number of previews, and the sum of
// those previews' slack.
type Mark { start: Position, slack: Slack, count: Size, total: Total }

// Spans that are in order, and at least a gap apart. The last mark is for the end of the track.
pub type Track {
  pub readonly spans: List<Span>,
  pub readonly start: Coordinate,
  pub readonly end: Coordinate,
  pub readonly gap: Length,
  marks: List<Mark>,
}
  claim @marks.size == @spans.size + 1 and @marks[@spans.size].start == @end + @gap
  claim are_marks_of(@marks, @spans, @start, @gap)

// A demand for room. The spans before `at` give way backward, and those from `after` on give way
// forward. A span that's between the two is inside the wedge, `lead` from its start.
data Wedge { at: Size, after: Size, need: Slack, lead: Slack }
  where at <= after <= at + 1 and lead <= need

// Where a new item starts, and how far the previews slide for it in all.
pub type Parting {
  pub readonly start: Int,
  pub readonly cost: Cost,
  wedge: Wedge,
  // How much of the slack ends up before the wedge.
  slack: Slack,
}

pub fn Track.new(take spans: List<Span>, start: Coordinate, end: Coordinate, gap: Length) -> Track {
  proved require 0 <= end - start < 1 << 31 and are_apart(spans, start, end, gap)
  proved require spans.sum(span => span.count) <= 1 << 56
  claim result.spans == old spans
    and result.start == start
    and result.end == end
    and result.gap == gap

  var marks = List<Mark>(), slack = 0, count = 0, total: i128 = 0, next = Int(start)
  for at, span in spans {
    invariant marks.size == at and are_marks_of(marks, spans, start, gap)
    invariant next == if at == 0 { start } else { spans[at - 1].end + gap }
    invariant slack == (marks.last()?.slack else 0) and count == spans[..at].sum(each => each.count)
    invariant 0 <= total <= count << 32 and every mark in marks { mark.count <= count }

    slack += span.start - next
    marks.push(Mark { start: span.start, slack, count, total })
    count += span.count
    total += i128(slack) * span.count
    next = span.end + gap
  }

  marks.push(Mark { start: end + gap, slack: slack + end + gap - next, count, total })
  Track { spans, start, end, gap, marks }
}

// Makes room for an item before the span at `at`. Of the ways that slide the previews least, it
// takes the one that's nearest to the wanted start. Returns none if there's no room.
pub fn Track.insert(self, at: Size, length: Length, wanted_start: Position) -> Parting? {
  proved require at <= @spans.size
  claim if result is some(parting) { @makes_room(parting, at, at, length) }

  @part(Wedge { at, after: at, need: length + @gap, lead: 0 }, @marks[at].start, wanted_start)
}

// The same for an item that lies alongside the span at `at`, and has to move with it.
pub fn Track.join(
  self,
  at: Size,
  start: Position,
  length: Length,
  wanted_start: Position,
) -> Parting? {
  proved require at < @spans.size and start <= @spans[at].end and @spans[at].start <= start + length
  claim if result is some(parting) { @makes_room(parting, at, at + 1, length) }

  span = @spans[at]
  lead = max(0, span.start - start)
  need = lead + max(0, start + length - span.end)
  @part(Wedge { at, after: at + 1, need, lead }, start + lead, wanted_start)
}

// How far the span at `index` slides.
pub fn Track.slide(self, parting: Parting, index: Size) -> Int {
  proved require index < @spans.size

  Wedge { at, after, need, lead } = parting.wedge
  offset = parting.slack - @marks[index].slack
  if index < at {
    min(0, offset)
  } else if index < after {
    offset + lead
  } else {
    max(0, offset + need)
  }
}

// `start` is where the item would start if nothing before the wedge gave up any slack or got more.
fn Track.part(self, wedge: Wedge, start: Position, wanted_start: Position) -> Parting? {
  proved require wedge.after <= @spans.size
  claim if result is some(parting) {
    parting.wedge == wedge
      and parting.start == start - @marks[wedge.at].slack + parting.slack
      and @allows(wedge, parting.slack)
  }

  Wedge { at, after, need, .. } = wedge
  spare = @marks[@spans.size].slack - need
  if spare < 0 { return none }

  // Outside these limits, the wedge would push one side while there was room on the other. Between
  // them the cost falls and then rises, and so does the distance from the wanted start.
  var low = max(0, (@marks.get(after - 1)?.slack else 0) - need)
  var high = min(spare, @marks[at].slack)
  origin = start - @marks[at].slack
  while low < high {
    decreases high - low
    invariant low <= high and @allows(wedge, low) and @allows(wedge, high)

    middle = (low + high) / 2
    slope = @slope(wedge, middle)
    if slope < 0 or (slope == 0 and origin + middle < wanted_start) {
      low = middle + 1
    } else {
      high = middle
    }
  }

  Parting { start: origin + low, cost: @cost(wedge, low), wedge, slack: low }
}

// The spans that the wedge reaches, if this much slack ends up before it.
fn Track.reach(self, wedge: Wedge, slack: Slack) -> (Size, Size) {
  proved require wedge.after <= @spans.size
  claim result.0 <= wedge.at and wedge.after <= result.1 <= @spans.size

  Wedge { at, after, need, .. } = wedge
  (
    @marks[..at].partition_point(mark => mark.slack <= slack),
    after + @marks[after..@spans.size].partition_point(mark => mark.slack <= slack + need),
  )
}

// The sum of every preview's slide.
fn Track.cost(self, wedge: Wedge, slack: Slack) -> Cost {
  proved require wedge.after <= @spans.size

  Wedge { at, after, need, lead } = wedge
  (first, end) = @reach(wedge, slack)
  @travel(first, at, slack) + @travel(at, after, slack + lead) + @travel(after, end, slack + need)
}

// How much that rises with one more pixel: the previews that go forward, less those that go back.
fn Track.slope(self, wedge: Wedge, slack: Slack) -> Int {
  proved require wedge.after <= @spans.size

  (first, end) = @reach(wedge, slack)
  turn = if slack + wedge.lead < @marks[wedge.at].slack { wedge.after } else { wedge.at }
  (@marks[end].count - @marks[turn].count) - (@marks[turn].count - @marks[first].count)
}

// How far these spans' previews slide in all, if they all go one way until they have this slack.
fn Track.travel(self, first: Size, end: Size, slack: Int) -> i128 {
  proved require first <= end < @marks.size and 0 <= slack <= 1 << 33
  claim 0 <= result <= 1 << 90

  (from, to) = (@marks[first], @marks[end])
  (to.total - from.total - i128(slack) * (to.count - from.count)).abs()
}

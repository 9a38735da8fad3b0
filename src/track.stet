// Makes room along one axis, by sliding what's there as little as it can. It parts the previews in
// a row, and the rows on the screen.
import ./geometry { Coordinate, Length }

// What's taken up by one preview, or by a row of `count` previews that move together.
pub data Span { start: Coordinate, end: Coordinate, count: Size }

// The room that's left once each span has a gap after it.
type Slack = Int where 0 <= it < 1 << 32
type Total = i128 where 0 <= it <= 1 << 88

// What lies before a span: the slack, the number of previews, and the sum of those previews' slack.
type Mark { slack: Slack, count: Size, total: Total }

// Spans that are in order, and at least a gap apart. The last mark is for the end of the track.
pub type Track { spans: List<Span>, end: Coordinate, gap: Length, marks: List<Mark> }

// A demand for room. The spans before `at` give way backward, and those from `after` on give way
// forward. A span that's between the two is inside the wedge, `lead` from its start.
data Wedge { at: Size, after: Size, need: Slack, lead: Slack }

// Where a new item starts, and how far the previews slide for it in all.
pub type Parting {
  pub readonly start: Int,
  pub readonly cost: i128,
  wedge: Wedge,
  // How much of the slack ends up before the wedge.
  slack: Slack,
}

pub fn Track.new(take spans: List<Span>, start: Coordinate, end: Coordinate, gap: Length) -> Track {
  var marks = List<Mark>(), slack = 0, count = 0, total: i128 = 0, next = Int(start)
  for span in spans {
    slack += span.start - next
    marks.push(Mark { slack, count, total })
    count += span.count
    total += i128(slack) * span.count
    next = span.end + gap
  }

  marks.push(Mark { slack: slack + end + gap - next, count, total })
  Track { spans, end, gap, marks }
}

// Makes room for an item before the span at `at`. Of the ways that slide the previews least, it
// takes the one that's nearest to the wanted start. Returns none if there's no room.
pub fn Track.insert(self, at: Size, length: Length, wanted_start: Int) -> Parting? {
  next = @spans.get(at)?.start else (@end + @gap)
  @part(Wedge { at, after: at, need: length + @gap, lead: 0 }, next, wanted_start)
}

// The same for an item that lies alongside the span at `at`, and has to move with it.
pub fn Track.join(self, at: Size, start: Int, length: Length, wanted_start: Int) -> Parting? {
  span = @spans[at]
  lead = max(0, span.start - start)
  need = try Slack.of(lead + max(0, start + length - span.end))
  @part(Wedge { at, after: at + 1, need, lead }, start + lead, wanted_start)
}

// How far the span at `index` slides.
pub fn Track.slide(self, parting: Parting, index: Size) -> Int {
  Wedge { at, after, need, lead } = parting.wedge
  offset = parting.slack - @marks[index].slack
  if index < at {
    min(0, offset)
  } else if index < after {
    offset + lead
  } else {
    max(0, offset + need)
  }
}

// `start` is where the item would start if nothing before the wedge gave up any slack or got more.
fn Track.part(self, wedge: Wedge, start: Int, wanted_start: Int) -> Parting? {
  Wedge { at, after, need, .. } = wedge
  spare = @marks[@spans.size].slack - need
  if spare < 0 { return none }

  // Outside these limits, the wedge would push one side while there was room on the other. Between
  // them the cost falls and then rises, and so does the distance from the wanted start.
  var low = max(0, (@marks.get(after - 1)?.slack else 0) - need)
  var high = min(spare, @marks[at].slack)
  origin = start - @marks[at].slack
  while low < high {
    decreases high - low

    middle = (low + high) / 2
    slope = @slope(wedge, middle)
    if slope < 0 or (slope == 0 and origin + middle < wanted_start) {
      low = middle + 1
    } else {
      high = middle
    }
  }

  Parting { start: origin + low, cost: @cost(wedge, low), wedge, slack: low }
}

// The spans that the wedge reaches, if this much slack ends up before it.
fn Track.reach(self, wedge: Wedge, slack: Slack) -> (Size, Size) {
  Wedge { at, after, need, .. } = wedge
  (
    @marks[..at].partition_point(mark => mark.slack <= slack),
    after + @marks[after..@spans.size].partition_point(mark => mark.slack <= slack + need),
  )
}

// The sum of every preview's slide.
fn Track.cost(self, wedge: Wedge, slack: Slack) -> i128 {
  Wedge { at, after, need, lead } = wedge
  (first, end) = @reach(wedge, slack)
  @travel(first, at, slack) + @travel(at, after, slack + lead) + @travel(after, end, slack + need)
}

// How much that rises with one more pixel: the previews that go forward, less those that go back.
fn Track.slope(self, wedge: Wedge, slack: Slack) -> Int {
  (first, end) = @reach(wedge, slack)
  turn = if slack + wedge.lead < @marks[wedge.at].slack { wedge.after } else { wedge.at }
  (@marks[end].count - @marks[turn].count) - (@marks[turn].count - @marks[first].count)
}

// How far these spans' previews slide in all, if they all go one way until they have this slack.
fn Track.travel(self, first: Size, end: Size, slack: Int) -> i128 {
  (from, to) = (@marks[first], @marks[end])
  (to.total - from.total - i128(slack) * (to.count - from.count)).abs()
}

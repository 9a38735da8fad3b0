// Spans of 10 on a track of 100, with a gap of 2.
fn tens(starts: [Coordinate]) -> Track {
  Track(starts.map(start => Span { start, end: start + 10, count: 1 }), 0, 100, 2)
}

// Where the item starts, and where the spans then do.
fn Track.outcome(self, found: Parting?) -> (Int, List<Int>) {
  parting = found else panic("there's room")
  (parting.start, List.filled_by(@spans.size, i => @spans[i].start + @slide(parting, i)))
}

test "nothing slides if the item fits between its neighbors" {
  track = tens([0, 60])
  expect track.outcome(track.insert(1, 20, 30)) == (30, [0, 60])
  expect track.outcome(track.insert(1, 20, 90)) == (38, [0, 60])
  expect tens([]).outcome(tens([]).insert(0, 100, 7)) == (0, [])
}

test "the side with fewer previews gives way, until it meets the end" {
  track = tens([10, 22, 34])
  expect track.outcome(track.insert(1, 5, 90)) == (15, [3, 22, 34])
  expect track.outcome(track.insert(1, 20, 90)) == (12, [0, 34, 46])
}

test "there's room to the last pixel" {
  expect tens([10, 70]).insert(each(0..3), 76, 0) is not none
  expect tens([10, 70]).insert(each(0..3), 77, 0) is none
  expect tens([10, 70]).join(each(0..2), 5, 88, 0) is not none
  expect tens([10, 70]).join(each(0..2), 5, 89, 0) is none
}

test "a span moves with an item that's alongside it" {
  track = tens([0, 20])
  expect track.outcome(track.join(0, -5, 20, 0)) == (0, [5, 22])
}

type Few = Int where 0 <= it <= 4
type Start = Int where -5 <= it <= 70

// Tries every start for the item, and pushes the spans along one by one.
test "the slides are the least in all, and then the item is nearest" (
  drawn: [(Few, Few, Few); 5],
  at: Few,
  joins: Bool,
  length: Few,
  lead: Few,
  wanted: Start,
) {
  var spans = List<Span>(), end = -1
  for (space, size, count) in drawn {
    spans.push(Span { start: end + 1 + space, end: end + 1 + space + size, count: count + 1 })
    end += 1 + space + size
  }

  (size, room) = (3 * length, end + 3)
  var tried = List<(Int, Int, Int, List<Int>)>()
  for start in 0..=room - size {
    var starts = spans.map(span => Int(span.start)), low = start, high = start + size
    if joins {
      starts[at] = start + min(lead, size)
      high = max(high, starts[at] + spans[at].end - spans[at].start)
    }

    for i in reverse 0..at {
      starts[i] = min(starts[i], low - 1 - (spans[i].end - spans[i].start))
      low = starts[i]
    }

    for i in (if joins { at + 1 } else { at })..spans.size {
      starts[i] = max(starts[i], high + 1)
      high = starts[i] + spans[i].end - spans[i].start
    }

    cost = List.filled_by(5, i => spans[i].count * (starts[i] - spans[i].start).abs()).sum()
    if low >= 0 and high <= room { tried.push((cost, (start - wanted).abs(), start, starts)) }
  }

  track = Track(spans, 0, room, 1)
  found = if joins {
    track.join(at, spans[at].start - min(lead, size), size, wanted)
  } else {
    track.insert(at, size, wanted)
  }

  expect (found is none) == tried.is_empty()
  if tried.min() is some((cost, _, start, starts)) {
    expect found?.cost == i128(cost) and track.outcome(found) == (start, starts)
  }
}

// What a track promises, and what it keeps in its marks.
part of track

pub spec fn are_apart(spans: [Span], start: Int, end: Int, gap: Int) -> Bool {
  every j, span in spans {
    start <= span.start and span.end <= end and every i in 0..j { spans[i].end + gap <= span.start }
  }
}

// Whether an item of this length is on the track, clear of the spans before `at` and of those from
// `after` on. The spans stay apart and on the track, and slide by at most that length and a gap.
pub spec fn Track.makes_room(self, parting: Parting, at: Int, after: Int, length: Int) -> Bool {
  @start <= parting.start and parting.start + length <= @end and every j, span in @spans {
    slide = @slide(parting, j)
    -(length + @gap) <= slide <= length + @gap
      and @start <= span.start + slide
      and span.end + slide <= @end
      and (j >= at or span.end + slide + @gap <= parting.start)
      and (j < after or parting.start + length + @gap <= span.start + slide)
      and every i in 0..j {
        @spans[i].end + @slide(parting, i) + @gap <= span.start + slide
      }
  }
}

// The slack between two marks is room that no span or gap takes up.
spec fn are_marks_of(marks: [Mark], spans: [Span], start: Int, gap: Int) -> Bool {
  marks.size <= spans.size + 1 and every j, mark in marks {
    (j == spans.size or mark.start == spans[j].start)
      and start + mark.slack <= mark.start
      and every i in 0..j {
        marks[i].count <= mark.count
          and 0 <= mark.slack - marks[i].slack <= mark.start - spans[i].end - gap
      }
  }
}

// Whether the wedge fits with this much slack before it, and pushes no further than it needs.
spec fn Track.allows(self, wedge: Wedge, slack: Int) -> Bool {
  wedge.after <= @spans.size
    and 0 <= slack <= @marks[wedge.at].slack
    and slack + wedge.need <= @marks[@spans.size].slack
    and (wedge.after == 0 or @marks[wedge.after - 1].slack <= slack + wedge.need)
}

// Works out which limit governs at each point of a trip, from the limits that are in force.
import ./values { Milepost, Mph }

// The ground between two mileposts. Two spans that only meet at a milepost don't overlap.
pub data Span { from: Milepost, to: Milepost } where from < to

// A restriction that's in force.
pub data Limit { span: Span, mph: Mph }

// Ground on which one limit is responsible for the speed. `index` is its place among the limits.
pub data Cause { span: Span, index: Size }

// Ground with one speed. Its causes cover it end to end, unless that's the normal speed.
pub data Segment { span: Span, mph: Mph, causes: List<Cause> }

spec fn Span.covers(self, point: Milepost) -> Bool { @from <= point < @to }
spec fn Span.overlaps(self, other: Span) -> Bool { @from < other.to and other.from < @to }

// No point of the segment is faster than normal, or than a limit on that ground.
pub spec fn is_safe(segment: Segment, normal: Mph, limits: [Limit]) -> Bool {
  segment.mph <= normal and every limit in limits {
    if limit.span.overlaps(segment.span) { segment.mph <= limit.mph }
  }
}

// The cause names a limit of this very speed, which covers all of the cause's ground.
pub spec fn is_responsible(cause: Cause, mph: Mph, limits: [Limit]) -> Bool {
  limits.get(cause.index) is some(limit)
    and limit.mph == mph
    and limit.span.from <= cause.span.from
    and cause.span.to <= limit.span.to
}

// No limit of the same speed that comes before the cause's lies on any of its ground.
pub spec fn is_earliest(cause: Cause, mph: Mph, limits: [Limit]) -> Bool {
  every index, limit in limits {
    if limit.mph == mph and limit.span.overlaps(cause.span) { cause.index <= index }
  }
}

// A segment at normal speed blames nothing, and a slower one has a cause for all of its length.
pub spec fn is_explained(segment: Segment, normal: Mph, limits: [Limit]) -> Bool {
  causes = segment.causes
  if segment.mph == normal { return causes.size == 0 }
  causes.size > 0
    and causes[0].span.from == segment.span.from
    and causes[causes.size - 1].span.to == segment.span.to
    and (every i in 1..causes.size { causes[i - 1].span.to == causes[i].span.from })
    and every cause in causes {
      is_responsible(cause, segment.mph, limits) and is_earliest(cause, segment.mph, limits)
    }
}

// The segments run from one milepost to the other, and each begins where the last one's speed ends.
pub spec fn run_between(found: [Segment], from: Milepost, to: Milepost) -> Bool {
  if found.size == 0 { return from == to }
  found[0].span.from == from and found[found.size - 1].span.to == to and every i in 1..found.size {
    found[i - 1].span.to == found[i].span.from and found[i - 1].mph != found[i].mph
  }
}

// Splits a trip into segments, in order of milepost. Where equal limits overlap, the earlier in
// `limits` is the cause. It reads all the limits for each piece, so its time is quadratic.
pub fn segments(trip: Span, normal: Mph, limits: [Limit]) -> List<Segment> {
  claim never panics
  claim terminates
  claim run_between(result, trip.from, trip.to)
  claim every segment in result { is_safe(segment, normal, limits) }
  claim every segment in result { is_explained(segment, normal, limits) }

  var found = List<Segment>(), at = trip.from
  while at < trip.to {
    invariant at <= trip.to and run_between(found, trip.from, at)

    piece = piece_at(Span { from: at, to: trip.to }, normal, limits)
    append(edit found, piece)
    at = piece.span.to
  }

  found
}

// Returns the first piece of `ahead`, which runs for as far as one limit or the normal speed
// governs.
fn piece_at(ahead: Span, normal: Mph, limits: [Limit]) -> Segment {
  claim result.span.from == ahead.from and result.span.to <= ahead.to
  claim is_safe(result, normal, limits) and is_explained(result, normal, limits)

  index = lowest_at(ahead.from, normal, limits)
  mph = speed_under(index, normal, limits)
  var to = if index is some(i) { min(limits[i].span.to, ahead.to) } else { ahead.to }
  for other, limit in limits {
    takes_over = limit.mph < mph or (limit.mph == mph and index is some(i) and other < i)
    if takes_over and ahead.from < limit.span.from < to { to = limit.span.from }
  }

  span = Span { from: ahead.from, to }
  Segment { span, mph, causes: if index is some(i) { [Cause { span, index: i }] } else { [] } }
}

// Finds the first of the lowest limits that start at or run through `point`, if it's below normal.
fn lowest_at(point: Milepost, normal: Mph, limits: [Limit]) -> Size? {
  claim if result is some(i) {
    i < limits.size and limits[i].span.covers(point) and limits[i].mph < normal
  }

  claim every limit in limits {
    if limit.span.covers(point) { speed_under(result, normal, limits) <= limit.mph }
  }

  claim every index, limit in limits {
    if result is some(i) and limit.span.covers(point) and limit.mph == limits[i].mph { i <= index }
  }

  var lowest: Size? = none, mph = normal
  for index, limit in limits {
    invariant mph == speed_under(lowest, normal, limits)

    if limit.mph < mph and limit.span.from <= point < limit.span.to {
      lowest = index
      mph = limit.mph
    }
  }

  lowest
}

fn speed_under(index: Size?, normal: Mph, limits: [Limit]) -> Mph {
  if index is some(i) { limits[i].mph } else { normal }
}

// Adds the piece that comes next, as part of the last segment if the speed is the same.
fn append(edit found: List<Segment>, piece: Segment) {
  if edit found.last() is some(last) and last.mph == piece.mph {
    last.span = Span { from: last.span.from, to: piece.span.to }
    last.causes.extend(piece.causes)
  } else {
    found.push(piece)
  }
}

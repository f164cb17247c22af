// Works out which limit governs each stretch of a track, from the limits that are in force.
import ./values { Milepost, Mph }

// The ground between two mileposts. Two spans that only meet at a milepost don't overlap.
pub data Span { from: Milepost, to: Milepost } where from < to

// A restriction that's in force.
pub data Limit { span: Span, mph: Mph }

// Ground on which one limit is responsible for the speed. `index` is its place among the limits.
pub data Cause { span: Span, index: Size }

// Ground with one speed. Its causes cover it end to end, unless that's the normal speed.
pub data Segment { span: Span, mph: Mph, causes: List<Cause> }

// Splits a trip into segments, in order of milepost. Where equal limits overlap, the earlier in
// `limits` is the cause. It reads all the limits for each stretch, so its time is quadratic.
pub fn segments(trip: Span, normal: Mph, limits: [Limit]) -> List<Segment> {
  var found = List<Segment>(), at = trip.from
  while at < trip.to {
    stretch = stretch_at(Span { from: at, to: trip.to }, normal, limits)
    append(edit found, stretch)
    at = stretch.span.to
  }

  found
}

// Returns the first part of `ahead`, for as far as one limit or the normal speed governs.
fn stretch_at(ahead: Span, normal: Mph, limits: [Limit]) -> Segment {
  index = lowest_at(ahead.from, normal, limits)
  mph = if index is some(i) { limits[i].mph } else { normal }
  var to = if index is some(i) { min(limits[i].span.to, ahead.to) } else { ahead.to }
  for other, limit in limits {
    takes_over = limit.mph < mph or (limit.mph == mph and index is some(i) and other < i)
    if takes_over and ahead.from < limit.span.from < to { to = limit.span.from }
  }

  span = Span { from: ahead.from, to }
  Segment { span, mph, causes: if index is some(i) { [Cause { span, index: i }] } else { [] } }
}

// Finds the first of the lowest limits that start at or run through `point`, if it's below normal.
fn lowest_at(point: Milepost, normal: Mph, limits: [Limit]) -> Size? {
  var lowest: Size? = none, mph = normal
  for index, limit in limits {
    if limit.mph < mph and limit.span.from <= point < limit.span.to {
      lowest = index
      mph = limit.mph
    }
  }

  lowest
}

// Adds the stretch that comes next, as part of the last segment if the speed is the same.
fn append(edit found: List<Segment>, stretch: Segment) {
  if edit found.last() is some(last) and last.mph == stretch.mph {
    last.span = Span { from: last.span.from, to: stretch.span.to }
    last.causes.extend(stretch.causes)
  } else {
    found.push(stretch)
  }
}

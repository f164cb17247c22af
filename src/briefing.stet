// Turns the restrictions in force into the segments that a dispatcher is sent. `is_right` is about
// those very records, and shares no helper with the code that makes them.
import json { Json }
import sql { Row }
import ./governing { Cause, Limit, Segment, Span }
import ./values { Milepost, Mph }

// A train runs from one milepost to the other, up or down.
pub data Route { from: Milepost, to: Milepost } where from != to

// The speed that a holding temporary repair allows over one restriction, which may be no faster.
pub data Easing is Row {
  restriction_id: Int,
  temporary_repair_id: Int,
  mph: Mph,
  expires_at: Moment,
}

// A restriction that's in force, with its defect, and any easing that counts for the trip.
pub data InForce {
  id: Int,
  from_milepost: Milepost,
  to_milepost: Milepost,
  mph: Mph,
  defect_id: Int,
  defect_milepost: Milepost,
  defect_description: Text,
  easing: Easing? = none,
} where from_milepost < to_milepost

pub InForce is Row { skip easing }

// In these two, a train reaches `from_milepost` first.
pub data SegmentView {
  from_milepost: Milepost,
  to_milepost: Milepost,
  mph: Mph,
  causes: List<CauseView>,
}

pub data CauseView {
  from_milepost: Milepost,
  to_milepost: Milepost,
  restriction_id: Int,
  defect_id: Int,
  defect_milepost: Milepost,
  defect_description: Text,
  temporary_repair_id: Int?,
  eased_until: Moment?,
}

pub CauseView is Json { writes_null = true }

// ## What a dispatcher can rely on

spec fn Route.meets_in_order(self, first: Milepost, second: Milepost) -> Bool {
  if @from < @to { first < second } else { first > second }
}

// These two are about the ground between two mileposts, in either order.
pub spec fn InForce.overlaps(self, a: Milepost, b: Milepost) -> Bool {
  (@from_milepost < a or @from_milepost < b) and (a < @to_milepost or b < @to_milepost)
}

spec fn InForce.covers(self, a: Milepost, b: Milepost) -> Bool {
  @from_milepost <= a <= @to_milepost and @from_milepost <= b <= @to_milepost
}

// A restriction's limit.
spec fn InForce.allowed_mph(self) -> Mph {
  if @easing is some(easing) { max(@mph, easing.mph) } else { @mph }
}

// The segments take the train from its start to its end, and each begins where the speed changes.
spec fn follow(segments: [SegmentView], route: Route) -> Bool {
  segments.size > 0
    and segments[0].from_milepost == route.from
    and segments[segments.size - 1].to_milepost == route.to
    and (every segment in segments {
      route.meets_in_order(segment.from_milepost, segment.to_milepost)
    })
    and every i in 1..segments.size {
      segments[i - 1].to_milepost == segments[i].from_milepost
        and segments[i - 1].mph != segments[i].mph
    }
}

// The train is never too fast for the track, or for a restriction that it runs over.
spec fn is_safe(segment: SegmentView, normal: Mph, in_force: [InForce]) -> Bool {
  segment.mph <= normal and every restriction in in_force {
    if restriction.overlaps(segment.from_milepost, segment.to_milepost) {
      segment.mph <= restriction.allowed_mph()
    }
  }
}

// A segment at normal speed has no causes. A slower one's take the train from its start to its end.
spec fn has_causes(segment: SegmentView, normal: Mph, route: Route) -> Bool {
  causes = segment.causes
  if segment.mph == normal { return causes.size == 0 }
  causes.size > 0
    and causes[0].from_milepost == segment.from_milepost
    and causes[causes.size - 1].to_milepost == segment.to_milepost
    and (every cause in causes { route.meets_in_order(cause.from_milepost, cause.to_milepost) })
    and every i in 1..causes.size { causes[i - 1].to_milepost == causes[i].from_milepost }
}

// The cause names a temporary repair and its expiry just when that has raised the limit.
spec fn shows_easing(cause: CauseView, restriction: InForce) -> Bool {
  if restriction.easing is some(easing) and restriction.allowed_mph() != restriction.mph {
    cause.temporary_repair_id == easing.temporary_repair_id
      and cause.eased_until == easing.expires_at
  } else {
    cause.temporary_repair_id is none and cause.eased_until is none
  }
}

// The cause names this restriction and its defect, and the restriction sets that speed on all of
// it.
spec fn names(cause: CauseView, mph: Mph, restriction: InForce) -> Bool {
  cause.restriction_id == restriction.id
    and cause.defect_id == restriction.defect_id
    and cause.defect_milepost == restriction.defect_milepost
    and cause.defect_description == restriction.defect_description
    and restriction.allowed_mph() == mph
    and shows_easing(cause, restriction)
    and restriction.covers(cause.from_milepost, cause.to_milepost)
}

// The cause names a restriction that's responsible, and none of that speed was placed there
// earlier.
spec fn blames_rightly(cause: CauseView, mph: Mph, in_force: [InForce]) -> Bool {
  (any restriction in in_force { names(cause, mph, restriction) }) and every other in in_force {
    if other.allowed_mph() == mph and other.overlaps(cause.from_milepost, cause.to_milepost) {
      cause.restriction_id <= other.id
    }
  }
}

// Rules 1 to 3 of NOTES.md, and the rule for ties.
pub spec fn is_right(
  segments: [SegmentView],
  route: Route,
  normal: Mph,
  in_force: [InForce],
) -> Bool {
  follow(segments, route) and every segment in segments {
    is_safe(segment, normal, in_force)
      and has_causes(segment, normal, route)
      and every cause in segment.causes { blames_rightly(cause, segment.mph, in_force) }
  }
}

pub spec fn is_in_order_placed(in_force: [InForce]) -> Bool {
  every i in 0..in_force.size {
    every j in i..in_force.size { in_force[i].id <= in_force[j].id }
  }
}

// ## Making the segments

// Takes what `governing.segments` found for the route's span and the restrictions' limits.
pub fn describe(
  found: [Segment],
  route: Route,
  normal: ProofOnly<Mph>,
  in_force: [InForce],
) -> List<SegmentView> {
  proved require is_in_order_placed(in_force)
  proved require governing.run_between(found, route.span().from, route.span().to)
  proved require every segment in found {
    governing.is_safe(segment, normal, in_force.map(InForce.limit))
      and governing.is_explained(segment, normal, in_force.map(InForce.limit))
  }

  claim never panics
  claim is_right(result, route, normal, in_force)

  views = route.order(found.map(segment => view(segment, route, in_force)))
  prove follow(views, route)
  prove every segment in views { is_safe(segment, normal, in_force) }
  prove every segment in views { has_causes(segment, normal, route) }
  views
}

pub fn Route.span(self) -> Span {
  claim result.from == min(@from, @to) and result.to == max(@from, @to)

  if @from < @to { Span { from: @from, to: @to } } else { Span { from: @to, to: @from } }
}

pub fn InForce.limit(self) -> Limit {
  Limit { span: Span { from: @from_milepost, to: @to_milepost }, mph: @raised_by()?.mph else @mph }
}

fn InForce.raised_by(self) -> Easing? {
  if @easing is some(easing) and easing.mph > @mph { easing } else { none }
}

fn view(segment: Segment, route: Route, in_force: [InForce]) -> SegmentView {
  proved require is_in_order_placed(in_force)
  proved require every cause in segment.causes { cause.index < in_force.size }
  claim result.mph == segment.mph
  claim (result.from_milepost, result.to_milepost) == route.ends(segment.span)
  claim every normal: Mph {
    if governing.is_explained(segment, normal, in_force.map(InForce.limit)) {
      has_causes(result, normal, route)
        and every cause in result.causes { blames_rightly(cause, result.mph, in_force) }
    }
  }

  causes = segment.causes.map(cause => view_cause(cause, route, in_force))
  (from_milepost, to_milepost) = route.ends(segment.span)
  SegmentView { from_milepost, to_milepost, mph: segment.mph, causes: route.order(causes) }
}

fn view_cause(cause: Cause, route: Route, in_force: [InForce]) -> CauseView {
  proved require is_in_order_placed(in_force) and cause.index < in_force.size
  claim (result.from_milepost, result.to_milepost) == route.ends(cause.span)
  claim every mph: Mph {
    limits = in_force.map(InForce.limit)
    if governing.is_responsible(cause, mph, limits) and governing.is_earliest(cause, mph, limits) {
      blames_rightly(result, mph, in_force)
    }
  }

  restriction = in_force[cause.index]
  (from_milepost, to_milepost) = route.ends(cause.span)
  CauseView {
    from_milepost,
    to_milepost,
    restriction_id: restriction.id,
    defect_id: restriction.defect_id,
    defect_milepost: restriction.defect_milepost,
    defect_description: restriction.defect_description,
    temporary_repair_id: restriction.raised_by()?.temporary_repair_id,
    eased_until: restriction.raised_by()?.expires_at,
  }
}

// Returns the end that a train reaches first, and then the other.
fn Route.ends(self, span: Span) -> (Milepost, Milepost) {
  if @from < @to { (span.from, span.to) } else { (span.to, span.from) }
}

// Takes items in order of milepost, and returns them in the order that a train meets them.
fn Route.order<T: Owned>(self, take items: List<T>) -> List<T> {
  var ordered = items
  if @from > @to { ordered.reverse() }
  ordered
}

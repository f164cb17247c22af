// Tells a dispatcher the speed on each segment of a trip, and what's responsible for it.
import error
import json { Json }
import sql { Row }
import server/db { Tx }
import server/http { SignedIn }
import ./access { Bearer }
import ./briefing { Easing, InForce, Route, SegmentView }
import ./database
import ./governing { Span }
import ./routes { Routes }
import ./temporary_repairs
import ./tracks { Track }
import ./values { Milepost, Mph }

pub fn add_routes(edit router: any Routes of Bearer) {
  router.read("GET /tracks/:track_id/speeds", show_speeds)
}

// A trip goes from one milepost to the other, up or down. By default it's the whole track. With
// `until`, the restrictions that are due to start by then count too, and the easings that expire by
// then don't.
data Trip { from_milepost: Milepost? = none, to_milepost: Milepost? = none, until: Moment? = none }

// A blank `until` is refused, since ignoring it could hide a restriction.
Trip is http.Query { null_is_none = false }

data Speeds is Json {
  track_id: Int,
  normal_mph: Mph,
  as_of: Moment,
  until: Moment,
  segments: List<SegmentView>,
}

// All that a trip's speeds depend on, as the database had it at one moment.
data Survey { normal_mph: Mph, route: Route, as_of: Moment, until: Moment, in_force: List<InForce> }

spec fn may_cross(restriction: InForce, mph: Mph, until: Moment) -> Bool {
  mph <= restriction.mph
    or (restriction.easing is some(easing)
      and easing.restriction_id == restriction.id
      and mph <= easing.mph
      and until < easing.expires_at)
}

fn show_speeds(_: SignedIn<Bearer>, request: http.Request, track_id: Int, trip: Trip) -> Speeds {
  claim if succeeds {
    any survey(_, id, asked) returned seen {
      id == track_id
        and asked == trip
        and result.track_id == track_id
        and result.normal_mph == seen.normal_mph
        and result.as_of == seen.as_of
        and result.until == seen.until
        and briefing.is_right(result.segments, seen.route, seen.normal_mph, seen.in_force)
    }
  }

  // No train outruns a restriction on a temporary repair that's too weak, or expires on the way.
  claim if succeeds {
    any survey(_, _, _) returned seen {
      every segment in result.segments {
        every restriction in seen.in_force {
          if restriction.overlaps(segment.from_milepost, segment.to_milepost) {
            may_cross(restriction, segment.mph, result.until)
          }
        }
      }
    }
  }

  Survey { normal_mph, route, as_of, until, in_force } =
    db.snapshot(tx => survey(edit tx, track_id, trip))

  // This is outside the snapshot, so that a crowded track holds up no other request.
  limits = in_force.map(InForce.limit)
  found = request.compute(() => governing.segments(route.span(), normal_mph, limits))
  segments = briefing.describe(found, route, proof_only(normal_mph), in_force)
  Speeds { track_id, normal_mph, as_of, until, segments }
}

fn survey(edit tx: Tx, track_id: Int, trip: Trip) -> Survey {
  claim if succeeds { briefing.is_in_order_placed(result.in_force) }

  // No `until` hides a restriction that has started, or one that starts by then.
  claim if succeeds {
    if trip.until is some(asked) and asked > result.as_of {
      result.until == asked
    } else {
      result.until == result.as_of
    }
  }

  // The route is the one that was asked for, on the track whose normal speed this is.
  claim if succeeds {
    any Trip.route_on(asked, track) returned route {
      asked == trip and route == result.route and track.normal_mph == result.normal_mph
    }
  }

  // The restrictions are all that were found on that ground, up to that time.
  claim if succeeds {
    any find_in_force(_, id, span, until) returned found {
      id == track_id
        and span.from == min(result.route.from, result.route.to)
        and span.to == max(result.route.from, result.route.to)
        and until == result.until
        and identical(found, result.in_force)
    }
  }

  claim if succeeds {
    every restriction in result.in_force {
      if restriction.easing is some(easing) {
        easing.restriction_id == restriction.id and result.until < easing.expires_at
      }
    }
  }

  track = error.found(tx.find<Track>(access.tracks(), track_id))
  route = trip.route_on(track)

  // An `until` that has passed adds nothing, and mustn't hide what has started since.
  as_of = database.now(edit tx)
  until = max(as_of, trip.until else as_of)
  in_force = find_in_force(edit tx, track_id, route.span(), until)
  Survey { normal_mph: track.normal_mph, route, as_of, until, in_force }
}

fn Trip.route_on(self, track: Track) -> Route {
  spec start = @from_milepost else track.from_milepost
  spec end = @to_milepost else track.to_milepost
  claim succeeds
    == (start != end
      and track.from_milepost <= start <= track.to_milepost
      and track.from_milepost <= end <= track.to_milepost)
  claim if succeeds { result.from == start and result.to == end }

  from = @from_milepost else track.from_milepost
  to = @to_milepost else track.to_milepost
  track.check_has(from)
  track.check_has(to)
  if from == to {
    fail error.bad_request("the trip has no length", code: "empty_range")
  }

  Route { from, to }
}

// `may_be_eased` is only a shortcut. It says that the defect has ever had a temporary repair, and
// most haven't, so most trips need no second query for their easings.
data Found is Row { restriction: InForce, may_be_eased: Bool }

// They're in the order that they were placed, which settles ties. They're sorted here, since a
// proof can't see an `order by`.
fn find_in_force(edit tx: Tx, track_id: Int, span: Span, until: Moment) -> List<InForce> {
  claim if succeeds { briefing.is_in_order_placed(result) }
  claim if succeeds {
    any temporary_repairs.find_easings(_, _) returned easings {
      every restriction in result { has_its_easing(restriction, easings, until) }
    }
  }

  // The count has Postgres look up each defect in an index, and not read every temporary repair.
  found = tx.all<Found>("""
    select restriction.id, from_milepost, to_milepost, mph, defect_id,
      defect.milepost as defect_milepost, defect.description as defect_description,
      (select count(*) from {access.temporary_repairs()} where defect_id = defect.id) > 0
        as may_be_eased
    from {access.restrictions()} join {access.defects()} on defect.id = defect_id
    where restriction.track_id = {track_id}
      and lifted_at is null and (starts_at is null or starts_at <= {until})
      and from_milepost < {span.to} and {span.from} < to_milepost
    """)
  defect_ids = found.filter_map(it => if it.may_be_eased { it.restriction.defect_id } else { none })
  easings = temporary_repairs.find_easings(edit tx, defect_ids)

  var in_force = List<InForce>()
  for it in take found { in_force.push(it.restriction) }
  in_force.sort_by_int(restriction => restriction.id)
  ease(edit in_force, easings, until)
  in_force
}

// The restriction has one of its own easings that outlasts the trip, unless there's none.
spec fn has_its_easing(restriction: InForce, easings: [Easing], until: Moment) -> Bool {
  if restriction.easing is some(easing) {
    easings.has(easing) and easing.restriction_id == restriction.id and easing.expires_at > until
  } else {
    every other in easings {
      other.restriction_id != restriction.id or other.expires_at <= until
    }
  }
}

fn ease(edit in_force: List<InForce>, easings: [Easing], until: Moment) {
  claim in_force.size == (old in_force).size
  claim every i, restriction in in_force {
    restriction == InForce { ..(old in_force)[i], easing: restriction.easing }
      and has_its_easing(restriction, easings, until)
  }

  lasting = easings.filter(easing => easing.expires_at > until)
  by_restriction = Map.of(lasting, easing => (easing.restriction_id, easing))
  for edit restriction in in_force { restriction.easing = by_restriction.get(restriction.id) }
}

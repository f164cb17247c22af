// Tells a dispatcher the speed on each segment of a trip, and what's responsible for it.
import error
import format
import json { Json }
import sql { Row }
import url
import server/db { Tx }
import server/http { SignedIn }
import server/row
import server/verbs { Verbs }
import ./access
import ./governing { Limit, Segment, Span }
import ./tracks { Track }
import ./values { Milepost, Mph }

pub fn add_routes(edit router: http.Router<Text>) {
  router.read("GET /tracks/:track_id/speeds", show_speeds)
}

// A trip goes from one milepost to the other, up or down. By default it's the whole track. With
// `until`, the restrictions that are due to start by then count too.
data Trip { from_milepost: Milepost? = none, to_milepost: Milepost? = none, until: Moment? = none }

// A blank `until` is refused, since ignoring it could hide a restriction.
Trip is http.Query { null_is_none = false }

const trip_names: List<Text> = format.names_of<Trip, http.InQuery>().map(name => copy name)

// The library ignores a name that Trip doesn't have, so a misspelled `until` would hide one too.
fn check_query_names(request: http.Request) {
  (_, query) = request.target().cut('?')
  for param in url.parse_query(query else "") {
    if not trip_names.has(param.name) {
      unknown = error.bad_request("isn't a known field", code: "unknown_name")
      fail error.with_field(unknown, param.name)
    }
  }
}

data Speeds is Json {
  track_id: Int,
  normal_mph: Mph,
  as_of: Moment,
  until: Moment,
  segments: List<SegmentView>,
}

// In these two, a train reaches `from_milepost` first.
data SegmentView {
  from_milepost: Milepost,
  to_milepost: Milepost,
  mph: Mph,
  causes: List<CauseView>,
}

data CauseView {
  from_milepost: Milepost,
  to_milepost: Milepost,
  restriction_id: Int,
  defect_id: Int,
  defect_milepost: Milepost,
  defect_description: Text,
}

// A restriction that's in force, with its defect.
data InForce is Row {
  id: Int,
  from_milepost: Milepost,
  to_milepost: Milepost,
  mph: Mph,
  defect_id: Int,
  defect_milepost: Milepost,
  defect_description: Text,
}

type Direction = up | down

// All that a trip's speeds depend on, as the database had it at one moment.
data Survey {
  normal_mph: Mph,
  span: Span,
  direction: Direction,
  as_of: Moment,
  until: Moment,
  in_force: List<InForce>,
}

fn show_speeds(_: SignedIn<Text>, request: http.Request, track_id: Int, trip: Trip) -> Speeds {
  check_query_names(request)
  Survey { normal_mph, span, direction, as_of, until, in_force } =
    db.snapshot(tx => survey(edit tx, track_id, trip))

  // This is outside the snapshot, so that a crowded track holds up no other request.
  limits = in_force.map(InForce.limit)
  segments = request.compute(() => governing.segments(span, normal_mph, limits))
  views = segments.map(segment => view(segment, direction, in_force))
  Speeds { track_id, normal_mph, as_of, until, segments: direction.order(views) }
}

fn survey(edit tx: Tx, track_id: Int, trip: Trip) -> Survey {
  track = error.found(tx.find<Track>(access.tracks(), track_id))
  (span, direction) = trip.route_on(track)

  // Every copy of the server goes by the database's clock. An `until` that has passed adds nothing,
  // and mustn't hide what has started since.
  as_of = row.required(tx.one<Moment>("select now()"))
  until = max(as_of, trip.until else as_of)
  in_force = find_in_force(edit tx, track_id, span, until)
  Survey { normal_mph: track.normal_mph, span, direction, as_of, until, in_force }
}

// Returns the ground that the trip covers, and which way it goes.
fn Trip.route_on(self, track: Track) -> (Span, Direction) {
  from = @from_milepost else track.from_milepost
  to = @to_milepost else track.to_milepost
  track.check_has(from)
  track.check_has(to)
  if from == to {
    fail error.bad_request("the trip has no length", code: "empty_range")
  }

  if from < to { (Span { from, to }, :up) } else { (Span { from: to, to: from }, :down) }
}

// They're in the order that they were placed, which settles ties.
fn find_in_force(edit tx: Tx, track_id: Int, span: Span, until: Moment) -> List<InForce> {
  tx.all<InForce>("""
    select restriction.id, from_milepost, to_milepost, mph, defect_id,
      defect.milepost as defect_milepost, defect.description as defect_description
    from {access.restrictions()} join {access.defects()} on defect.id = defect_id
    where restriction.track_id = {track_id}
      and lifted_at is null and (starts_at is null or starts_at <= {until})
      and from_milepost < {span.to} and {span.from} < to_milepost
    order by restriction.id
    """)
}

fn InForce.limit(self) -> Limit {
  Limit { span: Span { from: @from_milepost, to: @to_milepost }, mph: @mph }
}

fn view(segment: Segment, direction: Direction, in_force: [InForce]) -> SegmentView {
  causes = segment.causes.map(cause => {
    (from_milepost, to_milepost) = direction.ends(cause.span)
    restriction = in_force[cause.index]
    CauseView {
      from_milepost,
      to_milepost,
      restriction_id: restriction.id,
      defect_id: restriction.defect_id,
      defect_milepost: restriction.defect_milepost,
      defect_description: restriction.defect_description,
    }
  })

  (from_milepost, to_milepost) = direction.ends(segment.span)
  SegmentView { from_milepost, to_milepost, mph: segment.mph, causes: direction.order(causes) }
}

// Returns the end that a train reaches first, and then the other.
fn Direction.ends(self, span: Span) -> (Milepost, Milepost) {
  match self {
    :up => (span.from, span.to)
    :down => (span.to, span.from)
  }
}

// Takes items in order of milepost, and returns them in the order that a train meets them.
fn Direction.order<T: Owned>(self, take items: List<T>) -> List<T> {
  var ordered = items
  if self == :down { ordered.reverse() }
  ordered
}

// Compares the server with a model that's written from the spec, a section of track at a time.
import json
import time
import server/scenarios { Reply, kill, move_clock, start }
import ./scenes {
  Crew, is_refused, listed, patch_normal, post_approval, post_lift, post_repair, post_restriction,
  post_temporary, post_track, post_withdrawal, statuses, with_crew, outcome, post_stretch,
  raised_ids,
}
import ./values { Miles }

with scenarios

// Every range ends at two of these, so ranges often meet or overlap, and may lie apart. They
// include the track's ends. Section n is the ground from post n to the next.
const mileposts: List<Miles> = [0, 0.5, 2.999, 3, 3.001, 9.75, 10, 100]

type Post = Int where 0 <= it <= 7
type Choice = Int where 0 <= it <= 2
type LimitChoice = Int where 0 <= it <= 3
type Pick = Int where 0 <= it <= 6

// The trips are on track 1, so it's drawn more often.
const track_ids: List<Int> = [1, 1, 2]

// A track takes the last of these only once its normal speed has been 70.
const limits: List<Int> = [0, 10, 20, 60]
const normal_speeds: List<Int> = [10, 20, 70]

// With `shares_defect`, it's for a defect that it reaches, if there is one. Otherwise it's for a
// new one at an end of its range.
data Order {
  track: Choice,
  from: Post,
  to: Post,
  limit: LimitChoice,
  hours_ahead: Choice,
  shares_defect: Bool,
} where from < to

// `until` is in hours from the start of this one, so it may have passed.
type Hours = Int where -1 <= it <= 2
data Trip { from: Post, to: Post, until: Hours? } where from != to

// A temporary repair's speed may tie with a limit or a normal speed, or lie between two.
const temporary_speeds: List<Int> = [10, 15, 20, 60]

data Bars { defect: Pick, speed: LimitChoice, extra_hours: Choice }

// A stretch to lift, once the defects in `repairs` have had their repairs sent.
type Picks = List<Pick> where it.size <= 3
data Work { track: Choice, from: Post, to: Post, repairs: Picks } where from < to

type Action =
  | place(Order)
  | repair(Pick)
  | lift(Pick)
  | repair_and_lift(Pick)
  | lift_stretch(Work)
  | record(Bars)
  | record_and_approve(Bars)
  | approve(Pick)
  | withdraw(Pick)
  | set_normal(track: Choice, speed: Choice)
  | pass_hour
  | restart

// Each run begins with some restrictions, so that most of its actions have something to change.
type Orders = List<Order> where 2 <= it.size <= 5
type Actions = List<Action> where it.size <= 22

data Defect { id: Int, track_id: Int, post: Post, is_repaired: Bool = false }
data Placed { id: Int, order: Order, defect_at: Size, start_hour: Int, is_lifted: Bool = false }

// It may ease only the first `placed_count` restrictions. `shown_ids` are those that its record
// named when it was recorded.
data Temporary {
  id: Int,
  defect_at: Size,
  mph: Int,
  expiry_hour: Int,
  placed_count: Size,
  shown_ids: List<Int>,
  is_approved: Bool = false,
  is_superseded: Bool = false,
  is_withdrawn: Bool = false,
}

data Model {
  defects: List<Defect> = [],
  placed: List<Placed> = [],
  temporaries: List<Temporary> = [],
  normal_mph: Map<Int, Int> = Map.of_pairs([(1, 60), (2, 60)]),
  highest_mph: Map<Int, Int> = Map.of_pairs([(1, 60), (2, 60)]),
  hour: Int = 9,
}

data Blame {
  restriction_id: Int,
  defect_id: Int,
  milepost: Miles,
  description: Text,
  temporary_repair_id: Int?,
  eased_until: Moment?,
}

data SectionSpeed { section: Int, mph: Int, blame: Blame? = none }

fn Defect.description(self) -> Text { "defect number {@id}" }
fn time_at(hour: Int) -> Text { "2027-03-0{1 + hour / 24}T{(hour % 24).zero_pad(2)}:00:00Z" }

fn Temporary.status(self, hour: Int) -> Text {
  if @is_withdrawn { return "withdrawn" }
  if @is_superseded { return "superseded" }
  if hour >= @expiry_hour { return "expired" }
  if @is_approved { "holding" } else { "pending" }
}

fn Model.speed_on(self, section: Int, until_hour: Int) -> SectionSpeed {
  var speed = SectionSpeed { section, mph: @normal_mph[1] }
  for at, placed in @placed {
    (order, defect) = (placed.order, @defects[placed.defect_at])
    has_started = placed.start_hour <= @hour or placed.start_hour <= until_hour
    is_here = defect.track_id == 1 and order.from <= section < order.to
    raised_by = @temporaries.first_where(it => {
      it.status(@hour) == "holding"
        and it.defect_at == placed.defect_at
        and at < it.placed_count
        and it.expiry_hour > until_hour
        and it.mph > limits[order.limit]
    })

    mph = raised_by?.mph else limits[order.limit]
    if has_started and not placed.is_lifted and is_here and mph < speed.mph {
      blame = Blame {
        restriction_id: placed.id,
        defect_id: defect.id,
        milepost: mileposts[defect.post],
        description: defect.description(),
        temporary_repair_id: raised_by?.id,
        eased_until: raised_by.map(
          it => time.parse(time_at(it.expiry_hour)) else panic("not a time")
        ),
      }

      speed = SectionSpeed { section, mph, blame }
    }
  }

  speed
}

// Returns the position of the order's defect, and logs it if it's new.
fn Model.defect_for(edit self, crew: Crew, order: Order) -> Size {
  track_id = track_ids[order.track]
  reached = @defects.find_where(it => it.track_id == track_id and order.from <= it.post <= order.to)
  if order.shares_defect and reached is some(at) { return at }

  at = @defects.size
  defect = Defect { id: at + 1, track_id, post: if at % 2 == 0 { order.from } else { order.to } }
  body =
    json.object().put("milepost", mileposts[defect.post]).put("description", defect.description())
  expect crew.inspector.post("/tracks/{track_id}/defects", body.finish()).int_at("id") == defect.id
  @defects.push(defect)
  at
}

fn Model.place(edit self, crew: Crew, order: Order) {
  defect_at = @defect_for(crew, order)
  (defect, mph, start_hour) = (@defects[defect_at], limits[order.limit], @hour + order.hours_ahead)
  (from, to) = (mileposts[order.from], mileposts[order.to])
  reply = post_restriction(crew.inspector, defect.id, from, to, mph, time_at(start_hour))
  is_slower = mph < @highest_mph[defect.track_id]
  expect reply.status() == if not is_slower { 400 } else if defect.is_repaired { 409 } else { 201 }
  if reply.status() == 201 {
    @placed.push(Placed { id: reply.int_at("id"), order, defect_at, start_hour })
  }
}

fn Model.repair(edit self, crew: Crew, at: Size) {
  edit defect = @defects[at]
  expect post_repair(crew.inspector, defect.id).status()
    == if defect.is_repaired { 409 } else { 201 }
  defect.is_repaired = true
}

fn Model.lift(edit self, crew: Crew, at: Size) {
  may_lift = @defects[@placed[at].defect_at].is_repaired and not @placed[at].is_lifted
  expect post_lift(crew.supervisor, @placed[at].id).status() == if may_lift { 200 } else { 409 }
  if may_lift { @placed[at].is_lifted = true }
}

fn Model.lift_stretch(edit self, crew: Crew, work: Work) {
  for pick in work.repairs { @repair(crew, pick % @defects.size) }

  (track_id, worked_on) = (track_ids[work.track], sections_between(work.from, work.to))
  var lifted = List<Int>(), remaining = List<Int>()
  for edit placed in @placed {
    defect = @defects[placed.defect_at]
    if placed.is_lifted or defect.track_id != track_id { continue }

    covered = sections_between(placed.order.from, placed.order.to)
    if defect.is_repaired and covered.all(section => worked_on.has(section)) {
      placed.is_lifted = true
      lifted.push(placed.id)
    } else if covered.any(section => worked_on.has(section)) {
      remaining.push(placed.id)
    }
  }

  before = served_speeds(crew)
  reply = post_stretch(crew.supervisor, mileposts[work.from], mileposts[work.to], track_id)
  expect outcome(reply) == (lifted, remaining)

  // Whatever was lifted, no speed changes outside the stretch, or for an unrepaired defect.
  for section, speed in served_speeds(crew) {
    if speed == before[section] { continue }

    expect track_id == 1 and worked_on.has(section)
    expect before[section].blame is some(blame)
      and crew.dispatcher.get("/defects/{blame.defect_id}/repair").status() == 200
  }
}

// Returns whether it was recorded.
fn Model.record(edit self, crew: Crew, bars: Bars) -> Bool {
  defect_at = bars.defect % @defects.size
  (defect, mph) = (@defects[defect_at], temporary_speeds[bars.speed])
  expiry_hour = @hour + 1 + bars.extra_hours
  reply = post_temporary(crew.inspector, defect.id, mph, time_at(expiry_hour))
  is_restricted = @placed.any(it => {
    it.defect_at == defect_at and it.start_hour <= @hour and limits[it.order.limit] <= mph
  })

  if mph >= @highest_mph[defect.track_id] {
    expect is_refused(reply, 400, "not_slower")
  } else if defect.is_repaired {
    expect is_refused(reply, 409, "already_repaired")
  } else if not is_restricted {
    expect is_refused(reply, 409, "not_restricted")
  } else {
    expect reply.status() == 201
  }

  if reply.status() != 201 { return false }

  (id, placed_count, shown_ids) = (reply.int_at("id"), @placed.size, raised_ids(reply))
  slower = @placed.filter(it => it.defect_at == defect_at and limits[it.order.limit] < mph)
  expect shown_ids == slower.map(it => it.id)

  @temporaries.push(Temporary { id, defect_at, mph, expiry_hour, placed_count, shown_ids })
  true
}

fn Model.approve(edit self, crew: Crew, at: Size) {
  status = @temporaries[at].status(@hour)
  reply = post_approval(crew.supervisor, @temporaries[at].id)
  if status != "pending" {
    expect is_refused(reply, 409, if status == "holding" { "already_approved" } else { status })
    return
  }

  expect reply.status() == 200
  @temporaries[at].is_approved = true
  defect_at = @temporaries[at].defect_at
  for edit earlier in @temporaries[..at] {
    if earlier.defect_at == defect_at { earlier.is_superseded = true }
  }
}

fn Model.withdraw(edit self, crew: Crew, at: Size) {
  status = @temporaries[at].status(@hour)
  reply = post_withdrawal(crew.inspector, @temporaries[at].id)
  if status == "pending" or status == "holding" {
    expect reply.status() == 200
    @temporaries[at].is_withdrawn = true
  } else {
    expect is_refused(reply, 409, status)
  }

  if status != "holding" { return }

  defect_at = @temporaries[at].defect_at
  for edit other in @temporaries {
    if other.defect_at == defect_at and other.status(@hour) == "pending" {
      other.is_withdrawn = true
    }
  }

  check_none_can_hold(crew, @defects[defect_at].id)
}

// Whatever a supervisor approves now, nothing on record moves trains over that defect.
fn check_none_can_hold(crew: Crew, defect_id: Int) {
  path = "/temporary-repairs?defect_id={defect_id}"
  for id in listed(path) { _ = post_approval(crew.supervisor, id) }
  expect listed("{path}&status=holding") == []
}

fn Model.act(edit self, crew: Crew, action: Action) {
  match action {
    :place(order) => @place(crew, order)
    :repair(pick) => @repair(crew, pick % @defects.size)
    :lift(_) | :repair_and_lift(_) if @placed.is_empty() => {}
    :lift(pick) => @lift(crew, pick % @placed.size)
    :repair_and_lift(pick) => {
      at = pick % @placed.size
      @repair(crew, @placed[at].defect_at)
      @lift(crew, at)
    }
    :lift_stretch(work) => @lift_stretch(crew, work)
    :record(bars) => _ = @record(crew, bars)
    :record_and_approve(bars) => if @record(crew, bars) { @approve(crew, @temporaries.size - 1) }
    :approve(_) | :withdraw(_) if @temporaries.is_empty() => {}
    :approve(pick) => @approve(crew, pick % @temporaries.size)
    :withdraw(pick) => @withdraw(crew, pick % @temporaries.size)
    :set_normal(track, speed) => {
      (track_id, mph) = (track_ids[track], normal_speeds[speed])
      expect patch_normal(mph, track_id).status() == 200
      @normal_mph[track_id] = mph
      @highest_mph[track_id] = max(@highest_mph[track_id], mph)
    }
    :pass_hour => {
      move_clock(1h)
      @hour += 1
    }
    :restart => {
      kill()
      start([])
    }
  }
}

// The sections that a train covers between two posts, in the order that it meets them.
fn sections_between(from: Int, to: Int) -> List<Int> {
  List.filled_by((to - from).abs(), i => if from < to { from + i } else { from - 1 - i })
}

fn miles_at(reply: Reply, path: Str) -> Miles { json.decode<Miles>(reply.json_at(path)) }

fn sections_at(reply: Reply, path: Str) -> List<Int> {
  ends = ["from", "to"].map(end => {
    mileposts.find(miles_at(reply, "{path}.{end}_milepost")) else panic("no range ends there")
  })

  expect ends[0] != ends[1]
  sections_between(ends[0], ends[1])
}

fn speeds_in(reply: Reply, segment: Str) -> List<SectionSpeed> {
  (sections, mph) = (sections_at(reply, segment), reply.int_at("{segment}.mph"))
  cause_count = reply.int_at("{segment}.causes.size")
  if cause_count == 0 {
    return sections.map(section => SectionSpeed { section, mph })
  }

  var speeds = List<SectionSpeed>()
  for i in 0..cause_count {
    cause = "{segment}.causes.{i}"
    blame = Blame {
      restriction_id: reply.int_at("{cause}.restriction_id"),
      defect_id: reply.int_at("{cause}.defect_id"),
      milepost: miles_at(reply, "{cause}.defect_milepost"),
      description: reply.text_at("{cause}.defect_description"),
      temporary_repair_id: json.decode<Int?>(reply.json_at("{cause}.temporary_repair_id")),
      eased_until: json.decode<Moment?>(reply.json_at("{cause}.eased_until")),
    }

    for section in sections_at(reply, cause) { speeds.push(SectionSpeed { section, mph, blame }) }
  }

  expect speeds.map(speed => speed.section) == sections
  speeds
}

// What the server gives now, for each section of track 1.
fn served_speeds(crew: Crew) -> List<SectionSpeed> {
  reply = crew.dispatcher.get("/tracks/1/speeds")
  List.filled_by(reply.int_at("segments.size"), i => speeds_in(reply, "segments.{i}")).join([])
}

// No train outruns a restriction in force unless a supervisor approved a record that named it.
fn Model.check_easings_were_shown(self, speeds: [SectionSpeed], until_hour: Int) {
  for placed in @placed {
    order = placed.order
    if placed.is_lifted or placed.start_hour > until_hour or track_ids[order.track] != 1 {
      continue
    }

    if speeds.any(it => order.from <= it.section < order.to and it.mph > limits[order.limit]) {
      expect @temporaries.any(it => it.status(@hour) == "holding" and it.shown_ids.has(placed.id))
    }
  }
}

fn Model.check_trip(self, crew: Crew, trip: Trip) {
  until_hour = @hour + (trip.until else 0)
  var query = "from_milepost={mileposts[trip.from]}&to_milepost={mileposts[trip.to]}"
  if trip.until is not none { query += "&until={time_at(until_hour)}" }
  reply = crew.dispatcher.get("/tracks/1/speeds?{query}")

  segments = List.filled_by(reply.int_at("segments.size"), i => speeds_in(reply, "segments.{i}"))
  expected = sections_between(trip.from, trip.to).map(section => @speed_on(section, until_hour))
  @check_easings_were_shown(segments.join([]), max(@hour, until_hour))
  expect segments == expected.chunks_by(speed => speed.mph).map(chunk => copy chunk)
  expect reply.int_at("normal_mph") == @normal_mph[1]
  expect reply.text_at("until")
    == if until_hour > @hour {
      time_at(until_hour).replace("Z", ".000Z")
    } else {
      reply.text_at("as_of")
    }
}

// However it came to hold, trains keep to a temporary repair's speed at its unrepaired defect.
fn Model.check_bars_are_protected(self, crew: Crew) {
  for bars in @temporaries {
    defect = @defects[bars.defect_at]
    if bars.status(@hour) != "holding" or defect.is_repaired or defect.track_id != 1 { continue }

    speeds = served_speeds(crew)
    expect @placed.any(placed => {
      (from, to) = (placed.order.from, placed.order.to)
      placed.defect_at == bars.defect_at
        and from <= defect.post <= to
        and speeds[from..to].all(speed => speed.mph <= bars.mph)
    })
  }
}

fn compare_with_model(actions: [Action], trip: Trip) {
  with_crew(crew => {
    _ = post_track("Branch")
    var model = Model {}
    for action in actions {
      model.act(crew, action)
      expect statuses() == model.temporaries.map(it => it.status(model.hour))
      for bars in model.temporaries {
        expect raised_ids(crew.supervisor.get("/temporary-repairs/{bars.id}")) == bars.shown_ids
      }

      model.check_trip(crew, Trip { from: 0, to: 7, until: none })
      model.check_trip(crew, Trip { from: 7, to: 0, until: 1 })
      model.check_trip(crew, trip)
      model.check_bars_are_protected(crew)
    }
  })
}

test "the server agrees with a section-by-section model" (
  orders: Orders,
  actions: Actions,
  trip: Trip,
) {
  set_time_limit(5m)
  compare_with_model(orders.map(order => Action.place(order)) + actions, trip)
}

// The runs above seldom give one defect several temporary repairs, so these keep to one defect. In
// each round it may get a restriction, and then gets a temporary repair and one more step.
data Round { limit: LimitChoice?, hours_ahead: Choice, bars: Bars, is_approved: Bool, last: Step }
type Step = approve(Pick) | withdraw(Pick) | pass_hour | nothing
type Rounds = List<Round> where 3 <= it.size <= 7

fn place_at_one_defect(limit: LimitChoice, hours_ahead: Choice) -> Action {
  :place(Order { track: 0, from: 2, to: 5, limit, hours_ahead, shares_defect: true })
}

fn Round.actions(self) -> List<Action> {
  var actions = List<Action>()
  if @limit is some(limit) { actions.push(place_at_one_defect(limit, @hours_ahead)) }
  actions.push(if @is_approved { :record_and_approve(@bars) } else { :record(@bars) })
  match @last {
    :approve(pick) => actions.push(:approve(pick))
    :withdraw(pick) => actions.push(:withdraw(pick))
    :pass_hour => actions.push(:pass_hour)
    :nothing => {}
  }

  actions
}

test "the server agrees with the model on one defect's temporary repairs" (
  first_limit: Choice,
  rounds: Rounds,
) {
  set_time_limit(5m)
  actions = [place_at_one_defect(first_limit, 0)] + rounds.flat_map(round => round.actions())
  compare_with_model(actions, Trip { from: 0, to: 7, until: 2 })
}

// Compares the server with a model that's written from the spec, a mile at a time.
import server/scenarios { Reply, kill, move_clock, start }
import ./scenes {
  Crew, post_defect, post_lift, post_repair, post_restriction, post_track, with_crew,
}
import ./values { Miles }

with scenarios

type Mile = Int where 0 <= it <= 6
type Choice = Int where 0 <= it <= 2

// Defects 1 and 2 are on track 1, and defect 3 is on track 2. Each is at milepost 3.
data Order { defect: Choice, from: Mile, to: Mile, tens_of_mph: Choice, hours_ahead: Choice }
  where from <= 3 <= to and from < to

type Action = place(Order) | repair(Choice) | lift(Mile) | pass_hour | restart

// Each run begins with some restrictions, so that most of its actions have something to change.
type Orders = List<Order> where 2 <= it.size <= 5
type Actions = List<Action> where it.size <= 12

data Placed { id: Int, order: Order, start_hour: Int, is_lifted: Bool = false }
data Model { placed: List<Placed> = [], repaired: Set<Int> = Set(), hour: Int = 9 }

// A mile of a trip. The ids are 0 where nothing slows it.
data MileSpeed { mile: Int, mph: Int, restriction_id: Int = 0, defect_id: Int = 0 }

fn Model.speed_on(self, mile: Int) -> MileSpeed {
  var speed = MileSpeed { mile, mph: 60 }
  for placed in @placed {
    order = placed.order
    mph = order.tens_of_mph * 10
    is_in_force = not placed.is_lifted and placed.start_hour <= @hour
    is_here = order.defect != 2 and order.from <= mile < order.to
    if is_in_force and is_here and mph < speed.mph {
      speed = MileSpeed { mile, mph, restriction_id: placed.id, defect_id: order.defect + 1 }
    }
  }

  speed
}

fn Model.place(edit self, crew: Crew, order: Order) {
  start_hour = @hour + order.hours_ahead
  reply = post_restriction(
    crew.inspector,
    order.defect + 1,
    Miles(order.from),
    Miles(order.to),
    order.tens_of_mph * 10,
    "2027-03-01T{start_hour.zero_pad(2)}:00:00Z",
  )
  expect reply.status() == if @repaired.has(order.defect) { 409 } else { 201 }
  if reply.status() == 201 {
    @placed.push(Placed { id: reply.int_at("id"), order, start_hour })
  }
}

fn Model.act(edit self, crew: Crew, action: Action) {
  match action {
    :place(order) => @place(crew, order)
    :repair(defect) => {
      status = if @repaired.has(defect) { 409 } else { 201 }
      expect post_repair(crew.inspector, defect + 1).status() == status
      @repaired.add(defect)
    }
    :lift(choice) => {
      at = choice % @placed.size
      edit placed = @placed[at]
      may_lift = @repaired.has(placed.order.defect) and not placed.is_lifted
      expect post_lift(crew.supervisor, placed.id).status() == if may_lift { 200 } else { 409 }
      if may_lift { placed.is_lifted = true }
    }
    :pass_hour => {
      move_clock(1h)
      @hour += 1
    }
    :restart => {
      kill()
      start([])
    }
  }
}

// The miles that a train covers between two mileposts, each known by its lower end.
fn miles_between(from: Int, to: Int) -> List<Int> {
  List.filled_by((to - from).abs(), i => if from < to { from + i } else { from - 1 - i })
}

fn miles_at(reply: Reply, path: Str) -> List<Int> {
  ends = ["from", "to"].map(end => {
    reply.json_at("{path}.{end}_milepost").trim_suffix(".000").to_int() else panic("a whole mile")
  })

  miles_between(ends[0], ends[1])
}

fn speeds_in(reply: Reply, segment: Str) -> List<MileSpeed> {
  (miles, mph) = (miles_at(reply, segment), reply.int_at("{segment}.mph"))
  cause_count = reply.int_at("{segment}.causes.size")
  if cause_count == 0 { return miles.map(mile => MileSpeed { mile, mph }) }

  var speeds = List<MileSpeed>()
  for i in 0..cause_count {
    cause = "{segment}.causes.{i}"
    restriction_id = reply.int_at("{cause}.restriction_id")
    defect_id = reply.int_at("{cause}.defect_id")
    for mile in miles_at(reply, cause) {
      speeds.push(MileSpeed { mile, mph, restriction_id, defect_id })
    }
  }

  expect speeds.map(speed => speed.mile) == miles
  speeds
}

fn Model.check_trip(self, crew: Crew, from: Int, to: Int) {
  reply = crew.dispatcher.get("/tracks/1/speeds?from_milepost={from}&to_milepost={to}")
  segments = List.filled_by(reply.int_at("segments.size"), i => speeds_in(reply, "segments.{i}"))
  expected = miles_between(from, to).map(mile => @speed_on(mile))
  expect segments == expected.chunks_by(speed => speed.mph).map(chunk => copy chunk)
}

test "the server agrees with a mile-by-mile model" (orders: Orders, actions: Actions) {
  set_time_limit(5m)
  with_crew(crew => {
    _ = post_track("Branch")
    for track_id in [1, 1, 2] { _ = post_defect(crew.inspector, 3, track_id) }
    var model = Model {}
    for action in orders.map(order => Action.place(order)) + actions {
      model.act(crew, action)
      model.check_trip(crew, 0, 7)
      model.check_trip(crew, 5, 1)
    }
  })
}

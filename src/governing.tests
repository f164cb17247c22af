import ./values { Miles }

fn limit(from: Milepost, to: Milepost, mph: Mph) -> Limit { Limit { span: Span { from, to }, mph } }

fn show(span: Span) -> Text {
  "{span.from.text().without_trailing_zeros()}-{span.to.text().without_trailing_zeros()}"
}

// Describes a trip from milepost 10 to 20 on a 60 mph track, with each cause in brackets.
fn profile(limits: [Limit]) -> Text {
  segments(Span { from: 10, to: 20 }, 60, limits)
    .map(segment => {
      causes = segment.causes.map(cause => " [{show(cause.span)} #{cause.index}]").join("")
      "{show(segment.span)} at {segment.mph}{causes}"
    })
    .join(", ")
}

test "the lowest of overlapping limits governs" {
  expect profile([]) == "10-20 at 60"
  expect profile([limit(14, 18, 10), limit(12, 16, 30)])
    == "10-12 at 60, 12-14 at 30 [12-14 #1], 14-18 at 10 [14-18 #0], 18-20 at 60"
  expect profile([limit(0, 99, 30), limit(15, 15.001, 0)])
    == "10-15 at 30 [10-15 #0], 15-15.001 at 0 [15-15.001 #1], 15.001-20 at 30 [15.001-20 #0]"
}

test "a limit that doesn't lower the speed makes no break" {
  expect profile([limit(12, 14, 30), limit(10, 20, 10)]) == "10-20 at 10 [10-20 #1]"
  expect profile([limit(12, 14, 60), limit(15, 16, 70)]) == "10-20 at 60"
  expect profile([limit(5, 10, 10), limit(20, 25, 10)]) == "10-20 at 60"
}

test "equal limits share a segment, and the earlier is the cause where they overlap" {
  expect profile([limit(10, 15, 30), limit(15, 20, 30)]) == "10-20 at 30 [10-15 #0] [15-20 #1]"
  expect profile([limit(14, 16, 30), limit(10, 20, 30)])
    == "10-20 at 30 [10-14 #1] [14-16 #0] [16-20 #1]"
}

// So few miles and speeds that most limits overlap, meet or tie.
type Mile = Int where 0 <= it <= 12
type Slow = Int where 0 <= it <= 4
data Drawn { from: Mile, to: Mile } where from < to

fn Drawn.span(self) -> Span { Span { from: Miles(@from), to: Miles(@to) } }

test "segments agree with a search of each mile" (
  trip: Drawn,
  normal: Slow,
  drawn: List<(Drawn, Slow)>,
) {
  var expected = List<(Int, Int, Int?)>()
  for mile in trip.from..trip.to {
    speeds = drawn.map(((range, mph)) => if range.from <= mile < range.to { mph } else { normal })
    mph = min(speeds.min() else normal, normal)
    expected.push((mile, mph, if mph < normal { speeds.find(mph) } else { none }))
  }

  limits = drawn.map(((range, mph)) => Limit { span: range.span(), mph })
  found = segments(trip.span(), normal, limits)
  var actual = List<(Int, Int, Int?)>()
  for segment in found {
    for mile in segment.span.from.to_int(:down)..segment.span.to.to_int(:down) {
      cause = segment.causes.first_where(cause => cause.span.from <= Miles(mile) < cause.span.to)
      actual.push((mile, segment.mph, cause?.index))
    }
  }

  expect actual == expected
  expect found.size == expected.chunks_by(mile => mile.1).size
}

import ../rules/helpers { crossing }
import ../rules/limits

expect point(0, 100.0) == (0.0, -100.0) and point(15, 100.0) == (100.0, 0.0)
expect point(90, 100.0) == (0.0, 100.0)

test "a wedge goes clockwise over the top of the hour, and the long way round if it has to" {
  expect wedge(45, 60) == "M -136 0 A 136 136 0 0 1 0 -136 L 0 -50 A 50 50 0 0 0 -50 0 Z"
  expect arc(30, 75, 10.0) == "M 0 10 A 10 10 0 1 1 10 0"
}

fn times_and_holds(timetable: [Timing]) -> List<(Int, Int)> {
  lanes = bands(crossing(), timetable, "Cross").flat_map(band => band.lanes)
  lanes.map(lane => (lane.time, lane.hold))
}

test "a lane turns the short way from today's time, and shows its hold" {
  var timetable = limits.todays_timetable(crossing())
  expect times_and_holds(timetable) == [(28, 0), (12, 0), (0, 0), (9, 0)]
  timetable[1].out.start = 8
  timetable[1].out.set_hold("Cross", 2)
  expect times_and_holds(timetable) == [(28, 0), (12, 0), (-2, 2), (9, 0)]
}

expect locate(-50.0, 0.0) == (45, 50.0) and locate(0.0, 80.0) == (30, 80.0)

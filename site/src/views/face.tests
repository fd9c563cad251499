import ../rules/helpers { crossing }
import ../rules/limits

expect point(0, 100.0) == (0.0, -100.0) and point(15, 100.0) == (100.0, 0.0)
expect point(90, 100.0) == (0.0, 100.0)

test "a wedge goes clockwise over the top of the hour, and the long way round if it has to" {
  expect wedge(45, 60) == "M -136 0 A 136 136 0 0 1 0 -136 L 0 -50 A 50 50 0 0 0 -50 0 Z"
  expect arc(30, 75, 10.0) == "M 0 10 A 10 10 0 1 1 10 0"
}

test "a lane turns the short way from today's time, and shows its hold" {
  var timetable = limits.todays_timetable(crossing())
  timetable[1].out.start = 8
  timetable[1].out.set_hold("Cross", 2)
  lanes = bands(crossing(), timetable, "Cross").flat_map(band => band.lanes)
  expect lanes.map(lane => (lane.today, lane.time, lane.hold))
    == [(28, 28, 0), (12, 12, 0), (0, -2, 2), (9, 9, 0)]
}

expect locate(-50.0, 0.0) == (45, 50.0) and locate(0.0, 80.0) == (30, 80.0)

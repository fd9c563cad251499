// Why a proposal still keeps the limits once a hub has been renamed.
part of renaming

// What was a hub still is, under its new name, and may have holds as long as before.
spec fn Renaming.keeps_hubs(self, now: Network, was: Network) -> Bool {
  now.max_hold == was.max_hold and every place: Text {
    if defined.is_hub(was, place) {
      defined.is_hub(now, if place == @from { @to } else { place })
    }
  }
}

proof fn same_times_need_the_same(line: Line, timing: Timing, was: Line, before: Timing) {
  require is_same_line(line, was) and has_same_times(line, timing, was, before)
  claim line.vehicles(timing) == was.vehicles(before)

  prove line.passed_stops().map(stop => timing.out.hold_at(stop.place))
    == was.passed_stops().map(stop => before.out.hold_at(stop.place))
  prove line.passed_stops().map(stop => timing.back.hold_at(stop.place))
    == was.passed_stops().map(stop => before.back.hold_at(stop.place))
  prove line.time_held(timing.out) == was.time_held(before.out)
  prove line.time_held(timing.back) == was.time_held(before.back)
  prove line.round_trip(timing) == was.round_trip(before)
}

proof fn equal_holds_stay_equal(renaming: Renaming, a: Trip, b: Trip, was_a: Trip, was_b: Trip) {
  require renaming.gives_trip(a, was_a) and renaming.gives_trip(b, was_b)
  claim if was_a.holds == was_b.holds { a.holds == b.holds }
}

proof fn holds_stay_allowed(
  renaming: Renaming,
  now: Network,
  trip: Trip,
  today: Trip,
  was: Network,
  before: Trip,
  old_today: Trip,
) {
  require renaming.keeps_hubs(now, was)
  require renaming.gives_trip(trip, before) and renaming.gives_trip(today, old_today)
  claim if defined.keeps_hold_limits(was, old_today, before) {
    defined.keeps_hold_limits(now, today, trip)
  }
}

proof fn line_may_still_run(
  renaming: Renaming,
  now: Network,
  line: Line,
  timing: Timing,
  was: Network,
  old_line: Line,
  before: Timing,
) {
  require renaming.keeps_hubs(now, was)
  require renaming.gives_line(line, old_line) and renaming.gives_timing(timing, before)
  require limits.may_run(was, old_line, before)
  claim limits.may_run(now, line, timing)
  claim limits.buses_on(line, timing) == limits.buses_on(old_line, before)

  same_times_need_the_same(line, timing, old_line, before)

  // A train is still compared with the same count of trains today.
  same_times_need_the_same(line, line.today, old_line, old_line.today)

  spec (resting, rested) = (limits.resting_timing(line), limits.resting_timing(old_line))

  // A pinned line still has its pin's holds, and a train still has today's.
  equal_holds_stay_equal(renaming, timing.out, resting.out, before.out, rested.out)
  equal_holds_stay_equal(renaming, timing.back, resting.back, before.back, rested.back)

  // A bus's holds are still within their limits.
  holds_stay_allowed(renaming, now, timing.out, line.today.out, was, before.out, old_line.today.out)
  holds_stay_allowed(
    renaming, now, timing.back, line.today.back, was, before.back, old_line.today.back,
  )
}

proof fn keeps_the_limits(
  renaming: Renaming,
  now: Network,
  moved: [Timing],
  was: Network,
  timetable: [Timing],
) {
  require limits.keeps_limits(was, timetable)
  require (now.fleet, now.max_hold) == (was.fleet, was.max_hold)
  require now.lines.size == was.lines.size and moved.size == timetable.size
  require every i, line in was.lines {
    renaming.gives_line(now.lines[i], line) and renaming.gives_timing(moved[i], timetable[i])
  }

  claim limits.keeps_limits(now, moved)

  prove renaming.keeps_hubs(now, was)
  prove every i in 0..moved.size {
    limits.may_run(now, now.lines[i], moved[i])
      and limits.buses_on(now.lines[i], moved[i]) == limits.buses_on(was.lines[i], timetable[i])
  } by {
    line_may_still_run(renaming, now, now.lines[i], moved[i], was, was.lines[i], timetable[i])
  }
}

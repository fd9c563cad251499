// What a proposal may and may not do. A timetable has a timing for each line, in the same order.
import ./defined
import ./line { Line, Timing, Trip }
import ./network { Network }

pub fn todays_timetable(network: Network) -> List<Timing> {
  claim result.size == network.lines.size
  claim every i, line in network.lines { identical(result[i], line.today) }

  network.lines.map(line => line.today)
}

pub fn buses_on(line: Line, timing: Timing) -> Int {
  claim result == if line.kind == :train { 0 } else { line.vehicles(timing) }

  if line.uses_buses() { line.vehicles(timing) } else { 0 }
}

pub fn buses_needed(network: Network, timetable: [Timing]) -> Int {
  require timetable.size == network.lines.size
  claim result == range_list(0, timetable.size).sum(i => buses_on(network.lines[i], timetable[i]))

  var buses = 0
  for i in 0..timetable.size { buses += buses_on(network.lines[i], timetable[i]) }
  buses
}

pub data HoldRange { shortest: Int, longest: Int }

pub fn HoldRange.has(self, minutes: Int) -> Bool { @shortest <= minutes <= @longest }

pub fn HoldRange.has_a_choice(self) -> Bool { @shortest < @longest }

// How long a bus may be held at a place. Holds are only chosen at hubs, since one that she entered
// anywhere else is a timing point or a change of driver.
pub fn hold_range(network: Network, today: Trip, place: Str) -> HoldRange {
  entered = today.hold_at(place)
  if network.is_hub(place) {
    HoldRange { shortest: 0, longest: max(entered, network.max_hold) }
  } else {
    HoldRange { shortest: entered, longest: entered }
  }
}

// The trip, with each hold brought into its range.
pub fn with_allowed_holds(network: Network, today: Trip, trip: Trip) -> Trip {
  claim result.start == trip.start
  claim every place: Text {
    result.hold_at(place) == defined.allowed_hold(network, today, trip, place)
  }

  var allowed = Trip { ..today, start: trip.start }
  places = changed_holds(today, trip)
  for at, place in places {
    invariant allowed.start == trip.start and every other: Text {
      allowed.hold_at(other)
        == if places[..at].has(other) {
          defined.allowed_hold(network, today, trip, other)
        } else {
          today.hold_at(other)
        }
    }

    range = hold_range(network, today, place)
    allowed.set_hold(place, trip.hold_at(place).clamp(range.shortest, range.longest))
  }

  allowed
}

fn has_allowed_holds(network: Network, today: Trip, trip: Trip) -> Bool {
  claim result == defined.keeps_hold_limits(network, today, trip)

  changed_holds(today, trip)
    .all(place => hold_range(network, today, place).has(trip.hold_at(place)))
}

// The places where the trip isn't held as it is today. A place may be listed twice.
fn changed_holds(today: Trip, trip: Trip) -> List<Text> {
  claim every place: Text {
    result.has(place) == not defined.has_same_hold(trip, today, place)
  }

  (today.holds.keys() + trip.holds.keys()).filter(
    place => trip.hold_at(place) != today.hold_at(place)
  )
}

// Trains aren't in the fleet, so they may only move in ways that need no more of them.
pub fn may_run(network: Network, line: Line, timing: Timing) -> Bool {
  // This says what's allowed as well as what isn't, so that a refusal means something too.
  claim result
    == if line.pin is some(pinned) {
      timing == pinned
    } else if line.kind == :train {
      timing.out.holds == line.today.out.holds
        and timing.back.holds == line.today.back.holds
        and line.vehicles(timing) <= line.vehicles(line.today)
    } else {
      defined.keeps_hold_limits(network, line.today.out, timing.out)
        and defined.keeps_hold_limits(network, line.today.back, timing.back)
    }

  if line.pin is some(pinned) { return timing == pinned }
  if line.uses_buses() {
    has_allowed_holds(network, line.today.out, timing.out)
      and has_allowed_holds(network, line.today.back, timing.back)
  } else {
    timing.out.holds == line.today.out.holds
      and timing.back.holds == line.today.back.holds
      and line.vehicles(timing) <= line.vehicles(line.today)
  }
}

pub fn is_allowed(network: Network, timetable: [Timing]) -> Bool {
  claim result == keeps_limits(network, timetable)

  if timetable.size != network.lines.size { return false }
  for i, line in network.lines {
    if not may_run(network, line, timetable[i]) { return false }
  }

  buses_needed(network, timetable) <= network.fleet
}

pub spec fn keeps_limits(network: Network, timetable: [Timing]) -> Bool {
  spec lines = network.lines
  timetable.size == lines.size
    and (every i in 0..lines.size { may_run(network, lines[i], timetable[i]) })
    and range_list(0, lines.size).sum(i => buses_on(lines[i], timetable[i])) <= network.fleet
}

// Where a line is when nothing has moved it.
pub fn resting_timing(line: Line) -> Timing {
  claim identical(result, if line.pin is some(pinned) { pinned } else { line.today })

  line.pin else line.today
}

// Today's times, with the pinned lines at their pins.
pub fn resting_timetable(network: Network) -> List<Timing> {
  claim identical(result, network.lines.map(resting_timing))

  network.lines.map(resting_timing)
}

fn leanest_timing(network: Network, line: Line) -> Timing {
  if line.pin is not none or not line.uses_buses() { return resting_timing(line) }
  line.leanest(least_held(network, line.today.out), least_held(network, line.today.back))
}

// Today's trip, with just the holds that can't be shortened.
fn least_held(network: Network, today: Trip) -> Trip {
  with_allowed_holds(network, today, Trip { start: today.start })
}

// The timetable that needs the fewest buses, given the pins and the holds away from hubs.
pub fn leanest_timetable(network: Network) -> List<Timing> {
  network.lines.map(line => leanest_timing(network, line))
}

// One vehicle fewer than the leanest timing has couldn't even drive the route, stand where it has
// to, and turn around.
proof fn no_timing_is_leaner(network: Network, line: Line, timing: Timing) {
  require line.pin is none and line.uses_buses() and may_run(network, line, timing)
  claim line.vehicles(leanest_timing(network, line)) <= line.vehicles(timing)

  // It's held for at least as long on the way out,
  no_trip_is_held_less(network, line, line.today.out, timing.out)

  // and on the way back.
  no_trip_is_held_less(network, line, line.today.back, timing.back)
}

proof fn no_trip_is_held_less(network: Network, line: Line, today: Trip, trip: Trip) {
  require defined.keeps_hold_limits(network, today, trip)

  spec least = least_held(network, today)
  claim line.time_held(least) <= line.time_held(trip)

  sum_le(line.passed_stops(), stop => least.hold_at(stop.place), stop => trip.hold_at(stop.place))
}

// Two timings can be equal and still list their holds in a different order.
proof fn equal_timings_need_the_same(line: Line, a: Timing, b: Timing) {
  require a == b
  claim line.vehicles(a) == line.vehicles(b)

  sum_same(
    line.passed_stops(),
    stop => a.out.hold_at(stop.place),
    stop => b.out.hold_at(stop.place),
  )
  sum_same(
    line.passed_stops(),
    stop => a.back.hold_at(stop.place),
    stop => b.back.hold_at(stop.place),
  )
}

// If any timetable fits the fleet, the leanest does. So the page never says that the fleet is too
// small when it isn't.
pub proof fn leanest_fits_if_any_does(network: Network, timetable: [Timing]) {
  require keeps_limits(network, timetable)
  claim keeps_limits(network, leanest_timetable(network))

  spec lines = network.lines
  spec leanest = leanest_timetable(network)
  prove every i in 0..lines.size {
    may_run(network, lines[i], leanest[i])
      and buses_on(lines[i], leanest[i]) <= buses_on(lines[i], timetable[i])
  } by {
    // A line that's free to move can't beat its leanest timing, and a pinned one can't move.
    if lines[i].pin is none and lines[i].uses_buses() {
      no_timing_is_leaner(network, lines[i], timetable[i])
    }

    if timetable[i] == leanest[i] {
      equal_timings_need_the_same(lines[i], timetable[i], leanest[i])
    }
  }
}

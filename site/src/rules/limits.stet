// What a proposal may and may not do. A timetable has a timing for each line, in the same order.
import ./defined
import ./line { Line, Timing, Trip }
import ./network { Network }

pub fn todays_timetable(network: Network) -> List<Timing> {
  claim result.size == network.lines.size
  claim every i, line in network.lines { identical(result[i], line.today) }

  network.lines.map(line => line.today)
}

pub fn buses_on(line: Line, timing: Timing) -> Int {
  claim result == if line.kind == :train { 0 } else { line.vehicles(timing) }

  if line.uses_buses() { line.vehicles(timing) } else { 0 }
}

pub fn buses_needed(network: Network, timetable: [Timing]) -> Int {
  require timetable.size == network.lines.size
  claim result == range_list(0, timetable.size).sum(i => buses_on(network.lines[i], timetable[i]))

  var buses = 0
  for i in 0..timetable.size { buses += buses_on(network.lines[i], timetable[i]) }
  buses
}

// The longest that a bus may be held at a place. New holds are only for hubs, but one that's in
// today's trip may stay wherever it is.
pub fn hold_limit(network: Network, today: Trip, place: Str) -> Int {
  max(today.hold_at(place), if network.is_hub(place) { network.max_hold } else { 0 })
}

// The trip, with each hold that's too long cut to its limit.
pub fn with_short_holds(network: Network, today: Trip, trip: Trip) -> Trip {
  claim result.start == trip.start
  claim every place: Text {
    result.hold_at(place) == min(trip.hold_at(place), hold_limit(network, today, place))
  }

  var short = Trip { start: trip.start }
  for place, minutes in trip.holds {
    short.set_hold(place, min(minutes, hold_limit(network, today, place)))
  }

  short
}

fn has_short_holds(network: Network, today: Trip, trip: Trip) -> Bool {
  trip.holds.all((place, minutes) => minutes <= hold_limit(network, today, place))
}

// Trains aren't in the fleet, so they may only move in ways that need no more of them.
pub fn may_run(network: Network, line: Line, timing: Timing) -> Bool {
  // This says what's allowed as well as what isn't, so that a refusal means something too.
  claim result
    == if line.pin is some(pinned) {
      timing == pinned
    } else if line.kind == :train {
      timing.out.holds == line.today.out.holds
        and timing.back.holds == line.today.back.holds
        and line.vehicles(timing) <= line.vehicles(line.today)
    } else {
      defined.keeps_hold_limit(network, line.today.out, timing.out)
        and defined.keeps_hold_limit(network, line.today.back, timing.back)
    }

  if line.pin is some(pinned) { return timing == pinned }
  if line.uses_buses() {
    has_short_holds(network, line.today.out, timing.out)
      and has_short_holds(network, line.today.back, timing.back)
  } else {
    timing.out.holds == line.today.out.holds
      and timing.back.holds == line.today.back.holds
      and line.vehicles(timing) <= line.vehicles(line.today)
  }
}

pub fn is_allowed(network: Network, timetable: [Timing]) -> Bool {
  claim result == keeps_limits(network, timetable)

  if timetable.size != network.lines.size { return false }
  for i, line in network.lines {
    if not may_run(network, line, timetable[i]) { return false }
  }

  buses_needed(network, timetable) <= network.fleet
}

pub spec fn keeps_limits(network: Network, timetable: [Timing]) -> Bool {
  spec lines = network.lines
  timetable.size == lines.size
    and (every i in 0..lines.size { may_run(network, lines[i], timetable[i]) })
    and range_list(0, lines.size).sum(i => buses_on(lines[i], timetable[i])) <= network.fleet
}

// Where a line is when nothing has moved it.
pub fn resting_timing(line: Line) -> Timing {
  claim identical(result, if line.pin is some(pinned) { pinned } else { line.today })

  line.pin else line.today
}

fn leanest_timing(line: Line) -> Timing {
  if line.pin is none and line.uses_buses() { line.leanest() } else { resting_timing(line) }
}

// The timetable that needs the fewest buses, given the pins.
pub fn leanest_timetable(network: Network) -> List<Timing> { network.lines.map(leanest_timing) }

// One vehicle fewer than the leanest timing has couldn't even drive the route and turn around.
proof fn no_timing_is_leaner(line: Line, timing: Timing) {
  claim line.vehicles(line.leanest()) <= line.vehicles(timing)
}

// Two timings can be equal and still list their holds in a different order.
proof fn equal_timings_need_the_same(line: Line, a: Timing, b: Timing) {
  require a == b
  claim line.vehicles(a) == line.vehicles(b)

  sum_same(
    line.passed_stops(),
    stop => a.out.hold_at(stop.place),
    stop => b.out.hold_at(stop.place),
  )
  sum_same(
    line.passed_stops(),
    stop => a.back.hold_at(stop.place),
    stop => b.back.hold_at(stop.place),
  )
}

// If any timetable fits the fleet, the leanest does. So the page never says that the fleet is too
// small when it isn't.
pub proof fn leanest_fits_if_any_does(network: Network, timetable: [Timing]) {
  require keeps_limits(network, timetable)
  claim keeps_limits(network, leanest_timetable(network))

  spec lines = network.lines
  spec leanest = leanest_timetable(network)
  prove every i in 0..lines.size {
    may_run(network, lines[i], leanest[i])
      and buses_on(lines[i], leanest[i]) <= buses_on(lines[i], timetable[i])
  } by {
    // A line that's free to move can't beat its leanest timing, and a pinned one can't move.
    no_timing_is_leaner(lines[i], timetable[i])
    if timetable[i] == leanest[i] {
      equal_timings_need_the_same(lines[i], timetable[i], leanest[i])
    }
  }
}

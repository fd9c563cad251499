// What the claims mean by a time, a hub or a walk, worked out slowly from just the numbers that she
// entered.
//
// Nothing here is built, and nothing here may call the code. A slip in a function that they shared
// would change a claim along with what it checks.
import ./line { Direction, Line, Timing, Trip }
import ./network { Footpath, Network, Promise, Service, Transfer, Walk, assumed_walk }
import ./waits { Meeting }

// In this file a stop is known by its position in `line.stops`, whichever way the line is going.
pub spec fn first_stop(line: Line, direction: Direction) -> Int {
  if direction == :out { 0 } else { line.legs.size }
}

pub spec fn last_stop(line: Line, direction: Direction) -> Int {
  if direction == :out { line.legs.size } else { 0 }
}

// The stop that a trip has got to after this many legs.
pub spec fn stop_after(line: Line, direction: Direction, legs: Int) -> Int {
  if direction == :out { legs } else { line.legs.size - legs }
}

// A trip is never held at either end of the line.
spec fn hold(line: Line, trip: Trip, stop: Int) -> Int {
  if 0 < stop < line.legs.size { trip.holds.get(line.stops[stop].place) else 0 } else { 0 }
}

spec fn arrival_out(line: Line, trip: Trip, stop: Int) -> Int {
  if stop <= 0 or stop > line.legs.size { return trip.start }
  arrival_out(line, trip, stop - 1) + hold(line, trip, stop - 1) + line.legs[stop - 1].out
}

spec fn arrival_back(line: Line, trip: Trip, stop: Int) -> Int {
  if stop < 0 or stop >= line.legs.size { return trip.start }
  arrival_back(line, trip, stop + 1) + hold(line, trip, stop + 1) + line.legs[stop].back
}

pub spec fn arrival(line: Line, timing: Timing, direction: Direction, stop: Int) -> Int {
  match direction {
    :out => arrival_out(line, timing.out, stop)
    :back => arrival_back(line, timing.back, stop)
  }
}

pub spec fn departure(line: Line, timing: Timing, direction: Direction, stop: Int) -> Int {
  trip = if direction == :out { timing.out } else { timing.back }
  arrival(line, timing, direction, stop) + hold(line, trip, stop)
}

// The rider-minutes in each hour that are spent aboard between arriving and leaving, both ways.
pub spec fn held_aboard(line: Line, timing: Timing) -> Int {
  line.stops[1..line.legs.size].sum(stop => {
    stop.aboard * (timing.out.holds.get(stop.place) else 0)
      + stop.aboard * (timing.back.holds.get(stop.place) else 0)
  })
}

// When the trip next sets off, at this time or after it.
pub spec fn next_start(line: Line, trip: Trip, ready: Int) -> Int {
  claim ready <= result < ready + line.headway
  claim (result - trip.start).floor_mod(line.headway) == 0

  ready + (trip.start - ready).floor_mod(line.headway)
}

// Going stop by stop for this many legs comes to the same as adding up the runs and the holds.
pub proof fn trip_adds_up(line: Line, out: Trip, back: Trip, legs: Int) {
  require 1 <= legs <= line.legs.size

  spec size = line.legs.size
  claim arrival_out(line, out, legs)
    == out.start
      + line.legs[..legs].sum(leg => leg.out)
      + line.stops[1..legs].sum(stop => out.holds.get(stop.place) else 0)
  claim arrival_back(line, back, size - legs)
    == back.start
      + line.legs[size - legs..].sum(leg => leg.back)
      + line.stops[size - legs + 1..size].sum(stop => back.holds.get(stop.place) else 0)

  if legs > 1 { trip_adds_up(line, out, back, legs - 1) }
}

// Whether the line calls at the place at this stop, and at no other.
pub spec fn is_only_stop_at(line: Line, stop: Int, place: Str) -> Bool {
  0 <= stop < line.stops.size
    and every at, other in line.stops { (other.place == place) == (at == stop) }
}

pub spec fn calls_at(line: Line, place: Str) -> Bool {
  any stop in line.stops { stop.place == place }
}

pub spec fn is_hub(network: Network, place: Str) -> Bool {
  any second, line in network.lines {
    calls_at(line, place) and any first in 0..second { calls_at(network.lines[first], place) }
  }
}

// Each hold is today's, or else is at a hub, and is shorter than today's or within her limit.
pub spec fn keeps_hold_limits(network: Network, today: Trip, trip: Trip) -> Bool {
  every place: Text {
    (minutes, entered) = (trip.holds.get(place) else 0, today.holds.get(place) else 0)
    minutes == entered
      or (is_hub(network, place) and (minutes < entered or minutes <= network.max_hold))
  }
}

// What's left of a trip's hold under those limits.
pub spec fn allowed_hold(network: Network, today: Trip, trip: Trip, place: Str) -> Int {
  (minutes, entered) = (trip.holds.get(place) else 0, today.holds.get(place) else 0)
  if is_hub(network, place) { min(minutes, max(entered, network.max_hold)) } else { entered }
}

// The line `was` has been corrected. Whether each hold that `before` had left as today's is still
// today's in `timing`.
pub spec fn follows_todays_holds(line: Line, timing: Timing, was: Line, before: Timing) -> Bool {
  every stop in line.stops[1..line.legs.size] {
    (if has_same_hold(before.out, was.today.out, stop.place) {
      has_same_hold(timing.out, line.today.out, stop.place)
    })
      and if has_same_hold(before.back, was.today.back, stop.place) {
        has_same_hold(timing.back, line.today.back, stop.place)
      }
  }
}

pub spec fn has_same_hold(a: Trip, b: Trip, place: Str) -> Bool {
  a.holds.get(place) == b.holds.get(place)
}

pub spec fn has_same_holds(a: Timing, b: Timing) -> Bool {
  every place: Text {
    has_same_hold(a.out, b.out, place) and has_same_hold(a.back, b.back, place)
  }
}

// Whether each of a timing's holds is at one of the line's stops between its ends.
pub spec fn can_hold(line: Line, timing: Timing) -> Bool {
  every place: Text {
    if timing.out.holds.has(place) or timing.back.holds.has(place) {
      any at in 1..line.legs.size { line.stops[at].place == place }
    }
  }
}

// Whether the line still sets off, each way, at the minute that it did before.
pub spec fn has_same_starts(line: Line, timing: Timing, before: Timing) -> Bool {
  timing.out.start == before.out.start % line.headway
    and timing.back.start == before.back.start % line.headway
}

// Whether a trip starts as it did, and is held as long at each stop that the line passed before.
pub spec fn keeps_times(line: Line, trip: Trip, was: Line, before: Trip) -> Bool {
  trip.start == before.start and every stop in line.stops[1..line.legs.size] {
    has_same_hold(trip, before, stop.place)
      or every passed in was.stops[1..was.legs.size] { passed.place != stop.place }
  }
}

// Riders can get off anywhere but where the trip starts, and get on anywhere but where it ends.
pub spec fn sets_down(lines: [Line], service: Service, place: Str) -> Bool {
  any line in lines {
    line.id == service.line
      and calls_at(line, place)
      and line.stops[first_stop(line, service.direction)].place != place
  }
}

pub spec fn picks_up(lines: [Line], service: Service, place: Str) -> Bool {
  any line in lines {
    line.id == service.line
      and calls_at(line, place)
      and line.stops[last_stop(line, service.direction)].place != place
  }
}

pub spec fn is_served(lines: [Line], transfer: Transfer) -> Bool {
  transfer.from.line != transfer.to.line
    and sets_down(lines, transfer.from, transfer.hub)
    and picks_up(lines, transfer.to, transfer.hub)
}

// Whether a path joins two platforms at a hub, one way round or the other.
pub spec fn joins(path: Footpath, hub: Str, a: Str, b: Str) -> Bool {
  path.hub == hub
    and ((path.first == a and path.second == b) or (path.first == b and path.second == a))
}

// Each walk is written one way round, and has one time.
pub spec fn walks_agree(walks: [Walk]) -> Bool {
  every walk in walks {
    walk.path.first <= walk.path.second
      and every other in walks { other.path != walk.path or other.minutes == walk.minutes }
  }
}

pub spec fn lines_are_distinct(lines: [Line]) -> Bool {
  lines.all_distinct(line => line.id)
    and every line in lines { line.stops.all_distinct(stop => stop.place) }
}

// In a sound network, each transfer has just one arrival, one walk and one departure to look up.
pub spec fn is_sound(network: Network) -> Bool {
  lines_are_distinct(network.lines)
    and walks_agree(network.walks)
    and network.transfers.all_distinct(transfer => transfer.id)
    and every transfer in network.transfers { is_served(network.lines, transfer) }
}

pub spec fn has_no_twins(transfers: [Transfer]) -> Bool {
  transfers.all_distinct(transfer => (transfer.hub, transfer.from, transfer.to))
}

// Whether these are the minutes that she entered for the walk, or else the assumed ones.
pub spec fn is_walk(minutes: Int, walks: [Walk], hub: Str, a: Str, b: Str) -> Bool {
  (every walk in walks {
    if joins(walk.path, hub, a, b) { minutes == walk.minutes }
  }) and (minutes == assumed_walk or any walk in walks { joins(walk.path, hub, a, b) })
}

// Whether a meeting has what this transfer's riders find: the arrivals of the line and direction
// that they come on, the walk between the two platforms, and the departures that they go on by.
pub spec fn is_meeting(
  meeting: Meeting,
  network: Network,
  timetable: [Timing],
  transfer: Transfer,
) -> Bool {
  timetable.size == network.lines.size and any feeder, from in network.lines {
    any onward, to in network.lines {
      any off, getting_off in from.stops {
        any on, getting_on in to.stops {
          (from.id, to.id) == (transfer.from.line, transfer.to.line)
            and getting_off.place == transfer.hub
            and getting_on.place == transfer.hub
            and meeting.arrivals.headway == from.headway
            and meeting.arrivals.time
              == arrival(from, timetable[feeder], transfer.from.direction, off)
            and is_walk(
              meeting.walk, network.walks, transfer.hub, getting_off.platform, getting_on.platform,
            )
            and meeting.departures.headway == to.headway
            and meeting.departures.time
              == departure(to, timetable[onward], transfer.to.direction, on)
        }
      }
    }
  }
}

// The minutes that riders stand on the platform, if they arrive at this time.
pub spec fn wait(meeting: Meeting, arrival: Int) -> Int {
  spec leaves = meeting.departures
  claim 0 <= result < leaves.headway and leaves.happens_at(arrival + meeting.walk + result)
  claim every sooner in arrival + meeting.walk..arrival + meeting.walk + result {
    not leaves.happens_at(sooner)
  }

  (meeting.departures.time - arrival - meeting.walk).floor_mod(meeting.departures.headway)
}

// The wait after each of an hour's arrivals.
pub spec fn waits(meeting: Meeting) -> [Int] {
  (first, headway) =
    (meeting.arrivals.time.floor_mod(meeting.arrivals.headway), meeting.arrivals.headway)
  range_list(0, 60 / headway).map(trip => wait(meeting, first + trip * headway))
}

// In seconds.
pub spec fn average_wait(meeting: Meeting) -> Int {
  60 * waits(meeting).sum() / (60 / meeting.arrivals.headway)
}

// Whether a departure ever goes while riders would have been there for it, but for the delay.
pub spec fn is_at_risk(meeting: Meeting, delay: Int) -> Bool {
  any arrival in 0..60 {
    meeting.arrivals.happens_at(arrival)
      and any leaves in arrival + meeting.walk..arrival + delay + meeting.walk {
        meeting.departures.happens_at(leaves)
      }
  }
}

// Whether the arrival at this time is the last of those that are matched with its departure.
pub spec fn counts(meeting: Meeting, arrival: Int) -> Bool {
  opaque

  next = arrival + meeting.arrivals.headway
  meeting.arrivals.happens_at(arrival)
    and next + wait(meeting, next) != arrival + wait(meeting, arrival)
}

pub spec fn is_in_range(minutes: Int, promise: Promise) -> Bool {
  (if promise.least is some(least) { least <= minutes })
    and if promise.longest is some(longest) { minutes <= longest }
}

// Whether every wait that counts is in the promise's range.
pub spec fn keeps(meeting: Meeting, promise: Promise) -> Bool {
  every arrival in 0..60 {
    if counts(meeting, arrival) { is_in_range(wait(meeting, arrival), promise) }
  }
}

pub spec fn is_kept(network: Network, timetable: [Timing], transfer: Transfer) -> Bool {
  opaque

  any meeting: Meeting {
    is_meeting(meeting, network, timetable, transfer) and keeps(meeting, transfer.promise)
  }
}

pub spec fn joins_pinned_lines(lines: [Line], transfer: Transfer) -> Bool {
  every line in lines {
    if line.id == transfer.from.line or line.id == transfer.to.line { line.pin is not none }
  }
}

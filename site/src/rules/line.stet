// A line runs out along its stops and back again, once in every headway. The planner gives the
// route, the frequency and the turnaround. A `Timing` has the only things that may be tuned.
import json { Json }
import ./clock { Headway, Minute, Pattern }
import ./defined

pub const longest_hold = 15
pub const most_stops = 100
pub const color_count = 10

pub type Name = Text where not it.is_empty(), "can't be blank"
pub type RunTime = Int where 1 <= it <= 240, "must be 1 to 240 minutes"
pub type Turnaround = Int where 0 <= it <= 120, "must be 0 to 120 minutes"
pub type Hold = Int where 1 <= it <= longest_hold, "must be 1 to 15 minutes"
pub type Riders = Int where 0 <= it <= 100_000, "must be 0 to 100,000 riders"
pub type Color = Int where 0 <= it < color_count

pub table Kind | label: Str {
  bus          | "Bus"
  school       | "School service"
  train        | "Train"
}

pub type Direction = out | back

pub fn Direction.opposite(self) -> Direction {
  claim result != self

  if self == :out { :back } else { :out }
}

// `aboard` is how many riders an hour stay in their seats here, each way. A hold delays them.
pub data Stop { place: Name, platform: Text, aboard: Riders = 0 }

// The running times between two neighboring stops.
pub data Leg { out: RunTime, back: RunTime }

// When a line sets off in one direction, and how long it's held at the places that it passes.
pub data Trip { start: Minute, holds: Map<Text, Hold> = Map() }

pub fn Trip.hold_at(self, place: Str) -> Int {
  claim result == if @holds.has(place) { @holds[place] } else { 0 }

  @holds.get(place) else 0
}

pub fn Trip.set_hold(edit self, place: Str, minutes: Int) {
  claim @start == old @start and @hold_at(place) == minutes
  claim every other: Text {
    other == place or @holds.get(other) == (old @holds).get(other)
  }

  if minutes == 0 { _ = @holds.swap_remove(place) } else { @holds[place] = minutes }
}

pub data Timing { out: Trip, back: Trip }

pub fn Timing.trip(self, direction: Direction) -> edit Trip {
  if direction == :out { @out } else { @back }
}

// A line that has a `pin` keeps that timing in every proposal.
pub data Line {
  key id: Int,
  name: Name,
  kind: Kind,
  color: Color,
  headway: Headway,
  turnaround: Turnaround,
  stops: List<Stop>,
  legs: List<Leg>,
  today: Timing,
  pin: Timing? = none,
}
  where 2 <= stops.size <= most_stops and stops.size == legs.size + 1,
    "needs 2 to 100 stops, and a leg between each and the next"

pub Line is Json

// School services come out of the bus fleet, and trains don't.
pub fn Line.uses_buses(self) -> Bool {
  claim result == (@kind is :bus | :school)

  @kind != :train
}

// The stops, in the order that they're reached.
pub fn Line.route(self, direction: Direction) -> List<Stop> {
  claim result.size == @stops.size
  claim every i, stop in result { stop == @stops[defined.stop_after(self, direction, i)] }

  if direction == :out { @stops } else { @stops.reversed() }
}

// The running times, in the order that they're driven.
pub fn Line.runs(self, direction: Direction) -> List<Int> {
  claim result.size == @legs.size
  claim every i, run in result {
    run == if direction == :out { @legs[i].out } else { @legs[@legs.size - 1 - i].back }
  }

  if direction == :out { @legs.map(leg => leg.out) } else { @legs.reversed().map(leg => leg.back) }
}

pub fn Line.origin(self, direction: Direction) -> Text {
  claim result == @stops[defined.first_stop(self, direction)].place

  @route(direction)[0].place
}

pub fn Line.destination(self, direction: Direction) -> Text {
  claim result == @stops[defined.last_stop(self, direction)].place

  @origin(direction.opposite())
}

// The stops between the two ends, which are the only ones where it can be held.
pub fn Line.passed_stops(self) -> [Stop] {
  claim [@stops[0]] + result + [@stops[@legs.size]] == @stops

  @stops[1..@stops.size - 1]
}

pub fn Line.stop_at(self, place: Str) -> Stop? {
  claim (result is not none) == defined.calls_at(self, place)
  claim if result is some(stop) { stop.place == place and @stops.has(stop) }

  @stops.first_where(stop => stop.place == place)
}

pub fn Line.running_time(self, direction: Direction) -> Int {
  claim never panics
  claim 0 <= result <= 240 * most_stops
  claim result
    == if direction == :out { @legs.sum(leg => leg.out) } else { @legs.sum(leg => leg.back) }

  @runs(direction).sum()
}

pub fn Line.time_held(self, trip: Trip) -> Int {
  claim never panics
  claim 0 <= result <= longest_hold * most_stops
  claim result == @stops[1..@legs.size].sum(stop => trip.holds.get(stop.place) else 0)

  @passed_stops().sum(stop => trip.hold_at(stop.place))
}

// When the trip that sets off at its `start` gets to the end of the line.
pub fn Line.finish(self, timing: Timing, direction: Direction) -> Int {
  claim result == defined.arrival(self, timing, direction, defined.last_stop(self, direction))

  proof defined.trip_adds_up(self, timing.out, timing.back, @legs.size)
  trip = timing.trip(direction)
  trip.start + @running_time(direction) + @time_held(trip)
}

pub fn Line.starts(self, timing: Timing, direction: Direction) -> Pattern {
  claim result.headway == @headway
  claim result.time
    == defined.departure(self, timing, direction, defined.first_stop(self, direction))

  Pattern { time: timing.trip(direction).start, headway: @headway }
}

// How long a vehicle stands at the end of a direction. It takes the first trip back that leaves it
// time to turn around.
pub fn Line.layover(self, timing: Timing, direction: Direction) -> Int {
  claim @turnaround <= result < @turnaround + @headway
  claim @starts(timing, direction.opposite()).happens_at(@finish(timing, direction) + result)

  turned = @finish(timing, direction) + @turnaround
  @turnaround + @starts(timing, direction.opposite()).wait_from(turned)
}

// The time from when a vehicle sets off until it next sets off from the same end.
pub fn Line.round_trip(self, timing: Timing) -> Int {
  driving = @running_time(:out) + @running_time(:back)
  held = @time_held(timing.out) + @time_held(timing.back)
  driving + held + @layover(timing, :out) + @layover(timing, :back)
}

// The time that a round trip takes with no holds, and no layover but the turnarounds.
pub fn Line.shortest_round_trip(self) -> Int {
  @running_time(:out) + @running_time(:back) + 2 * @turnaround
}

// How many buses or trains the line needs. One sets off in every headway until the first is ready
// to go again.
pub fn Line.vehicles(self, timing: Timing) -> Int {
  claim never panics
  claim result * @headway == @round_trip(timing)

  // There's never a departure with no vehicle to run it.
  claim result * @headway
    >= @shortest_round_trip() + @time_held(timing.out) + @time_held(timing.back)

  @round_trip(timing) / @headway
}

// What the count of vehicles promises, in terms of the times that she entered. Follow any vehicle
// out and back, turning it at each end onto the first trip that leaves it its turnaround. It sets
// off again just when each of the others has taken one trip.
pub proof fn vehicles_go_round(line: Line, timing: Timing) {
  spec at_far_end = defined.arrival(line, timing, :out, line.legs.size)
  spec leaves_far_end = defined.next_start(line, timing.back, at_far_end + line.turnaround)
  spec at_home = leaves_far_end + defined.arrival(line, timing, :back, 0) - timing.back.start
  spec leaves_home = defined.next_start(line, timing.out, at_home + line.turnaround)
  claim line.layover(timing, :out) == leaves_far_end - at_far_end
  claim line.layover(timing, :back) == leaves_home - at_home
  claim leaves_home == timing.out.start + line.vehicles(timing) * line.headway

  // The trip back is a whole number of headways from the one that the timing describes.
  spec turned = line.finish(timing, :back) + line.turnaround
  proof whole_headways_change_no_wait(
    timing.out.start - turned,
    leaves_far_end - timing.back.start,
    line.headway,
  )
}

proof fn whole_headways_change_no_wait(wait: Int, later: Int, headway: Headway) {
  require later.floor_mod(headway) == 0
  claim (wait - later).floor_mod(headway) == wait.floor_mod(headway)
}

// A timing that needs as few vehicles as any can that has these trips' holds.
pub fn Line.leanest(self, out: Trip, back: Trip) -> Timing {
  claim never panics
  claim (@vehicles(result) - 1) * @headway
    < @shortest_round_trip() + @time_held(out) + @time_held(back)
  claim identical(result.out.holds, out.holds) and identical(result.back.holds, back.holds)

  start = out.start % @headway
  turned = start + @running_time(:out) + @time_held(out) + @turnaround
  timing = Timing {
    out: Trip { ..out, start },
    back: Trip { ..back, start: turned.floor_mod(@headway) },
  }

  // It wastes no time at the far end, so less than a headway is spare in all.
  prove @time_held(timing.out) == @time_held(out) and @time_held(timing.back) == @time_held(back)
  prove @layover(timing, :out) == @turnaround
  timing
}

// One trip's visit to a stop. At either end of the line, the two times are the same.
pub data Call { stop: Stop, arrival: Int, departure: Int }

pub fn Line.calls(self, timing: Timing, direction: Direction) -> List<Call> {
  spec trip = timing.trip(direction)
  claim result.map(call => call.stop) == @route(direction)
  claim result[0].departure == trip.start
  claim every i, call in result {
    stop = defined.stop_after(self, direction, i)
    call.arrival == defined.arrival(self, timing, direction, stop)
      and call.departure == defined.departure(self, timing, direction, stop)
  }

  // The layover and the count of buses rest on the same times that riders are shown.
  claim result[result.size - 1].arrival == @finish(timing, direction)

  // No bus is asked to drive faster than its running times, or to leave before it has come.
  claim every i in 1..result.size {
    result[i].arrival == result[i - 1].departure + @runs(direction)[i - 1]
  }

  claim every i in 1..result.size - 1 {
    result[i].departure == result[i].arrival + trip.hold_at(result[i].stop.place)
  }

  (route, runs) = (@route(direction), @runs(direction))
  start = timing.trip(direction).start
  var calls: List<Call> = [Call { stop: route[0], arrival: start, departure: start }]
  for i in 1..route.size {
    invariant calls.size == i
    invariant every done, call in calls {
      stop = defined.stop_after(self, direction, done)
      call.arrival == defined.arrival(self, timing, direction, stop)
        and call.departure == defined.departure(self, timing, direction, stop)
    }

    invariant calls[i - 1].departure
      == start
        + runs[..i - 1].sum()
        + route[1..min(i, runs.size)].sum(stop => trip.hold_at(stop.place))

    arrival = calls[i - 1].departure + runs[i - 1]
    hold = if i < runs.size { timing.trip(direction).hold_at(route[i].place) } else { 0 }
    calls.push(Call { stop: route[i], arrival, departure: arrival + hold })
  }

  prove route[1..runs.size]
    == if direction == :out { @passed_stops() } else { @passed_stops().reversed() }
  prove route[1..runs.size].sum(stop => trip.hold_at(stop.place)) == @time_held(trip)
  prove runs[..runs.size].sum() == @running_time(direction)
  calls
}

// When it arrives at a place. It's none if the line starts there, or doesn't call there.
pub fn Line.arrivals(self, timing: Timing, direction: Direction, place: Str) -> Pattern? {
  claim if result is some(pattern) { pattern.headway == @headway }
  claim (result is none) == every at, stop in @stops {
    stop.place != place or at == defined.first_stop(self, direction)
  }

  claim every at in 0..@stops.size {
    if result is some(pattern) and defined.is_only_stop_at(self, at, place) {
      pattern.time == defined.arrival(self, timing, direction, at)
    }
  }

  calls = @calls(timing, direction)
  call = try calls[1..].first_where(call => call.stop.place == place)
  Pattern { time: call.arrival, headway: @headway }
}

// When it leaves a place. It's none if the line ends there, or doesn't call there.
pub fn Line.departures(self, timing: Timing, direction: Direction, place: Str) -> Pattern? {
  claim if result is some(pattern) { pattern.headway == @headway }
  claim (result is none) == every at, stop in @stops {
    stop.place != place or at == defined.last_stop(self, direction)
  }

  claim every at in 0..@stops.size {
    if result is some(pattern) and defined.is_only_stop_at(self, at, place) {
      pattern.time == defined.departure(self, timing, direction, at)
    }
  }

  calls = @calls(timing, direction)
  call = try calls[..calls.size - 1].first_where(call => call.stop.place == place)
  Pattern { time: call.departure, headway: @headway }
}

// How many of a timing's starts and holds aren't today's.
pub fn Line.changes_in(self, timing: Timing) -> Int {
  Direction.all.sum(direction => {
    (trip, today) = (timing.trip(direction), @today.trip(direction))
    holds = @passed_stops().count(stop => trip.hold_at(stop.place) != today.hold_at(stop.place))
    if trip.start == today.start { holds } else { holds + 1 }
  })
}

// The same timing, with both directions this many minutes later.
pub fn Line.shifted(self, take timing: Timing, minutes: Int) -> Timing {
  timing.out.start = (timing.out.start + minutes).floor_mod(@headway)
  timing.back.start = (timing.back.start + minutes).floor_mod(@headway)
  timing
}

// The same timing, written the one way that lets two be compared. Each start is the first in the
// hour, and there's no hold at a place that the line doesn't pass.
pub fn Line.tidied(self, take timing: Timing) -> Timing {
  // It still leaves at the same minutes, and is held as long at each stop.
  claim every direction: Direction {
    (now, was) = (result.trip(direction), (old timing).trip(direction))
    now.start == was.start % @headway
      and every stop in @passed_stops() { now.hold_at(stop.place) == was.hold_at(stop.place) }
  }

  claim if defined.can_hold(self, old timing) { defined.has_same_holds(result, old timing) }

  timing.out.holds.retain((place, _) => @passes(place))
  timing.back.holds.retain((place, _) => @passes(place))
  @shifted(timing, 0)
}

// A timing of the line as it `was`, for the line as it is now. Each hold that hadn't been tuned
// follows today's.
pub fn Line.carried(self, was: Line, timing: Timing) -> Timing {
  claim defined.has_same_starts(self, result, timing)
  claim defined.follows_todays_holds(self, result, was, timing)

  Timing {
    out: @carried_trip(timing.out, was.today.out, @today.out),
    back: @carried_trip(timing.back, was.today.back, @today.back),
  }
}

fn Line.carried_trip(self, trip: Trip, was_today: Trip, today: Trip) -> Trip {
  claim result.start == trip.start % @headway
  claim every stop in @passed_stops() {
    is_tuned = not defined.has_same_hold(trip, was_today, stop.place)
    defined.has_same_hold(result, if is_tuned { trip } else { today }, stop.place)
  }

  var carried = Trip { ..today, start: trip.start % @headway }
  stops = @passed_stops()
  for at, stop in stops {
    invariant every place: Text {
      is_tuned = not defined.has_same_hold(trip, was_today, place)
      is_done = any done in 0..at { stops[done].place == place }
      defined.has_same_hold(carried, if is_tuned and is_done { trip } else { today }, place)
    }

    hold = trip.hold_at(stop.place)
    if hold != was_today.hold_at(stop.place) { carried.set_hold(stop.place, hold) }
  }

  carried
}

pub fn Line.passes(self, place: Str) -> Bool { @passed_stops().any(stop => stop.place == place) }

// The first place where a timing has a hold that the line can't make.
pub fn Line.stray_hold(self, timing: Timing) -> Text? {
  claim (result is none) == defined.can_hold(self, timing)

  (timing.out.holds.keys() + timing.back.holds.keys()).first_where(place => not @passes(place))
}

// The shortest move, earlier or later, that takes the line's visits from one time to another.
pub fn Line.shift_between(self, from: Int, to: Int) -> Int {
  claim (from + result - to).floor_mod(@headway) == 0 and -@headway < 2 * result <= @headway

  later = (to - from).floor_mod(@headway)
  if later * 2 > @headway { later - @headway } else { later }
}

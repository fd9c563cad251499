// A line as it's being typed in, when any field may be blank or wrong.
import unicode
import ./clock { Headway, Minute }
import ./defined
import ./line { Color, Kind, Leg, Line, Riders, RunTime, Stop, Timing, Trip, Turnaround }
import ./line { color_count, longest_hold, most_stops }
import ./network { Network }
import ./problem { Problem }

// The running times are those between this stop and the next. A blank `run_back` is the same as
// `run_out`, and a blank count or hold is 0.
pub data StopDraft {
  key id: Int,
  place: Text = "",
  platform: Text = "",
  aboard: Int? = none,
  hold_out: Int? = none,
  hold_back: Int? = none,
  run_out: Int? = none,
  run_back: Int? = none,
}

// `id` is none for a new line.
pub data LineDraft {
  id: Int? = none,
  name: Text = "",
  kind: Kind = :bus,
  color: Color,
  headway: Headway = 15,
  turnaround: Int? = 5,
  start_out: Int? = 0,
  start_back: Int? = 0,
  stops: List<StopDraft> = [StopDraft { id: 0 }, StopDraft { id: 1 }],
}

// A new line, in the color that the fewest others have.
pub fn LineDraft.blank(network: Network) -> LineDraft {
  colors = List.filled_by(color_count, color => color)
  LineDraft { color: colors.min_by(color => network.lines.count(it => it.color == color)) else 0 }
}

pub fn LineDraft.of(line: Line) -> LineDraft {
  stops = List.filled_by(line.stops.size, at => {
    (stop, leg) = (line.stops[at], line.legs.get(at))
    StopDraft {
      id: at,
      place: stop.place,
      platform: stop.platform,
      aboard: if stop.aboard > 0 { some(stop.aboard) } else { none },
      hold_out: line.today.out.holds.get(stop.place),
      hold_back: line.today.back.holds.get(stop.place),
      run_out: leg?.out,
      run_back: leg?.back,
    }
  })

  LineDraft {
    id: line.id,
    name: line.name,
    kind: line.kind,
    color: line.color,
    headway: line.headway,
    turnaround: line.turnaround,
    start_out: line.today.out.start,
    start_back: line.today.back.start,
    stops,
  }
}

// The leg that the new stop splits has to be timed again.
pub fn LineDraft.insert_stop(edit self, at: Size) {
  id = (@stops.map(stop => stop.id).max() else 0) + 1
  @stops.insert(at, StopDraft { id })
  if at > 0 {
    (@stops[at - 1].run_out, @stops[at - 1].run_back) = (none, none)
  }
}

// The legs on either side of the stop become one.
pub fn LineDraft.remove_stop(edit self, id: Int) {
  at = @stops.find_where(stop => stop.id == id) else return
  if @stops.size <= 2 { return }
  removed = @stops.remove(at)
  if at == 0 { return }

  edit previous = @stops[at - 1]
  previous.run_back = sum_of(previous.time_back(), removed.time_back())
  previous.run_out = sum_of(previous.run_out, removed.run_out)
}

fn sum_of(a: Int?, b: Int?) -> Int? { (try a).checked_add(try b) }

fn StopDraft.time_back(self) -> Int? {
  if @run_back is none { @run_out } else { @run_back }
}

fn refuse(message: Str) -> never { fail Problem { message } }

// The line as it would be in this network. It fails with the first thing that needs mending.
pub fn LineDraft.line(self, network: Network) -> Line {
  claim if succeeds { result.stops.all_distinct(stop => stop.place) }
  claim if succeeds {
    every other in network.lines {
      other.id == result.id or unicode.name_key(other.name) != unicode.name_key(result.name)
    }
  }

  // The frequency and the turnaround that every proposal keeps are the ones that she typed.
  claim if succeeds {
    result.kind == @kind and result.headway == @headway and Int(result.turnaround) == @turnaround
  }

  // A pin stays where she put it, and what it had left as today's follows her corrections.
  claim if succeeds and network.line(result.id) is some(was) and was.pin is some(before) {
    result.pin is some(pin)
      and defined.follows_todays_holds(result, pin, was, before)
      and if before == was.today {
        pin == result.today
      } else {
        defined.has_same_starts(result, pin, before)
      }
  }

  id = @id else network.next_line_id()
  others = Network { lines: network.lines.filter(line => line.id != id) }
  name = unicode.trim(@name)
  if name.is_empty() { refuse("Give the line a name or a number.") }
  if others.lines.any(line => unicode.name_key(line.name) == unicode.name_key(name)) {
    refuse("There's already a line called {name}.")
  }

  turnaround =
    Turnaround.of(@turnaround else -1) else refuse("The turnaround has to be 0 to 120 minutes.")
  stops = @checked_stops(others.places())
  legs = List.filled_by(stops.size - 1, at => @leg(at, stops))
  today = Timing {
    out: @trip(@start_out, stops, stop => stop.hold_out),
    back: @trip(@start_back, stops, stop => stop.hold_back),
  }

  var line = Line {
    id,
    name,
    kind: @kind,
    color: @color,
    headway: @headway,
    turnaround,
    stops,
    legs,
    today,
  }

  line.today = line.tidied(copy line.today)

  // A pin at today's times follows them when they're corrected.
  if network.line(id) is some(before) and before.pin is some(pin) {
    line.pin = if pin == before.today { line.today } else { line.carried(before, pin) }
  }

  line
}

// A place that other lines call at takes their spelling, so that they meet there.
fn LineDraft.checked_stops(self, known_places: [Text]) -> List<Stop> {
  claim if succeeds { result.all_distinct(stop => stop.place) }

  if @stops.size > most_stops { refuse("A line can have up to {most_stops} stops.") }
  spellings = Map.of(known_places, place => (unicode.name_key(place), place))
  var stops = List<Stop>(), seen = Set<Text>()
  for at, stop in @stops {
    invariant every listed in stops { seen.has(unicode.name_key(listed.place)) }

    typed = unicode.trim(stop.place)
    key = unicode.name_key(typed)
    if typed.is_empty() { refuse("Give stop {at + 1} a name.") }
    if seen.has(key) {
      refuse("{typed} is listed twice. List each place once, in the order out.")
    }

    seen.add(key)

    is_passed = 0 < at < @stops.size - 1
    aboard = Riders.of(if is_passed { stop.aboard else 0 } else { 0 })
      else refuse("The riders aboard at {typed} have to be 0 to 100,000.")
    place: Text = spellings.get(key) else typed
    stops.push(Stop { place, platform: unicode.trim(stop.platform), aboard })
  }

  stops
}

fn LineDraft.leg(self, at: Size, stops: [Stop]) -> Leg {
  (here, next) = (stops[at].place, stops[at + 1].place)
  Leg {
    out: run_time(@stops[at].run_out, here, next),
    back: run_time(@stops[at].time_back(), next, here),
  }
}

fn run_time(minutes: Int?, from: Str, to: Str) -> RunTime {
  RunTime.of(minutes else 0)
    else refuse("Enter the running time from {from} to {to}, as 1 to 240 minutes.")
}

fn LineDraft.trip(self, start: Int?, stops: [Stop], hold_at: fn(StopDraft) -> Int?) -> Trip {
  var trip = Trip {
    start: Minute.of(start else -1) else refuse("Each starting minute has to be 0 to 59."),
  }

  for at in 1..stops.size - 1 {
    hold = hold_at(@stops[at]) else 0
    if hold < 0 or hold > longest_hold {
      refuse("The hold at {stops[at].place} has to be 0 to {longest_hold} minutes.")
    }

    trip.set_hold(stops[at].place, hold)
  }

  trip
}

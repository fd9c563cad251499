// Places are known by their names, so a hub's new name has to go everywhere at once.
import unicode
import ./defined
import ./limits
import ./line { Direction, Line, Name, Stop, Timing, Trip }
import ./network { Footpath, Network, Transfer, Walk }
import ./plan { Plan }
import ./problem { Problem }

part proofs/renaming

pub fn with_hub_renamed(plan: Plan, hub: Str, typed: Str) -> Plan {
  spec was = plan.network

  claim if succeeds {
    every i, line in was.lines {
      every at, stop in line.stops {
        result.network.lines[i].stops[at].place
          == if stop.place == hub { unicode.trim(typed) } else { stop.place }
      }
    }
  }

  // The fleet and the other limits are as she entered them.
  claim if succeeds {
    now = result.network
    identical(now, Network { ..was, lines: now.lines, transfers: now.transfers, walks: now.walks })
  }

  // So is each line's frequency, turnaround and pin, and it runs at the same times today.
  claim if succeeds {
    result.network.lines.size == was.lines.size
      and every i, line in was.lines { is_same_line(result.network.lines[i], line) }
  }

  claim if succeeds {
    result.network.transfers.map(it => (it.id, it.from, it.to, it.riders, it.promise))
      == was.transfers.map(it => (it.id, it.from, it.to, it.riders, it.promise))
  }

  // The proposal is never lost, and none of its times moves.
  claim if succeeds {
    (result.proposal is none) == (plan.proposal is none) and every i, line in was.lines {
      has_same_times(result.network.lines[i], result.timetable()[i], line, plan.timetable()[i])
    }
  }

  name = unicode.trim(typed)
  if name.is_empty() { fail Problem { message: "A hub needs a name." } }
  if plan.network.places().any(it => it != hub and unicode.name_key(it) == unicode.name_key(name)) {
    fail Problem { message: "There's already a place called {name}." }
  }

  renaming = Renaming { from: hub, to: name }
  var renamed = Plan(renaming.network(plan.network))
  if plan.proposal is some(timetable) {
    moved = timetable.map(timing => renaming.timing(timing))
    proof keeps_the_limits(renaming, renamed.network, moved, was, timetable)
    _ = renamed.propose(moved)
  }

  renamed
}

spec fn is_same_line(now: Line, was: Line) -> Bool {
  (now.id, now.name, now.kind, now.color) == (was.id, was.name, was.kind, was.color)
    and (now.headway, now.turnaround, now.legs) == (was.headway, was.turnaround, was.legs)
    and has_same_times(now, now.today, was, was.today)
    and match (now.pin, was.pin) {
      (some(pinned_now), some(pinned)) => has_same_times(now, pinned_now, was, pinned)
      (none, none) => true
      else => false
    }
}

// Whether both directions start at the same minutes, and have the same hold at each stop.
spec fn has_same_times(line: Line, timing: Timing, was: Line, before: Timing) -> Bool {
  line.stops.size == was.stops.size
    and (timing.out.start, timing.back.start) == (before.out.start, before.back.start)
    and every at, stop in line.stops {
      timing.out.hold_at(stop.place) == before.out.hold_at(was.stops[at].place)
        and timing.back.hold_at(stop.place) == before.back.hold_at(was.stops[at].place)
    }
}

type Renaming { from: Text, to: Name }

// Whether the new name is no other stop's.
spec fn Renaming.suits(self, line: Line) -> Bool { @to == @from or not defined.calls_at(line, @to) }

fn Renaming.place(self, place: Name) -> Name {
  if place == @from { @to } else { place }
}

fn Renaming.network(self, network: Network) -> Network {
  proved require defined.is_sound(network) and every line in network.lines { @suits(line) }
  claim defined.is_sound(result)
  claim result.lines.size == network.lines.size
  claim every i, line in network.lines { @gives_line(result.lines[i], line) }

  // Walks are remembered for places that have gone, and one of those may have had this name.
  walks = network.walks.filter(walk => walk.path.hub == @from or walk.path.hub != @to)
  Network {
    ..network,
    lines: network.lines.map(line => @line(line)),
    transfers: network.transfers.map(it => Transfer { ..it, hub: @place(it.hub) }),
    walks: walks.map(it => Walk { ..it, path: Footpath { ..it.path, hub: @place(it.path.hub) } }),
  }
}

fn Renaming.line(self, line: Line) -> Line {
  claim if @suits(line) { @gives_line(result, line) }

  Line {
    ..line,
    stops: line.stops.map(stop => Stop { ..stop, place: @place(stop.place) }),
    today: @timing(line.today),
    pin: line.pin.map(pin => @timing(pin)),
  }
}

fn Renaming.timing(self, timing: Timing) -> Timing {
  claim @gives_timing(result, timing)

  Timing { out: @trip(timing.out), back: @trip(timing.back) }
}

fn Renaming.trip(self, take trip: Trip) -> Trip {
  claim @gives_trip(result, old trip)

  minutes = trip.hold_at(@from)
  trip.set_hold(@from, 0)
  trip.set_hold(@to, minutes)
  trip
}

spec fn Renaming.gives_trip(self, now: Trip, was: Trip) -> Bool {
  now.start == was.start and every place: Text {
    now.holds.get(place)
      == if place == @to {
        was.holds.get(@from)
      } else if place == @from {
        none
      } else {
        was.holds.get(place)
      }
  }
}

spec fn Renaming.gives_timing(self, now: Timing, was: Timing) -> Bool {
  @gives_trip(now.out, was.out) and @gives_trip(now.back, was.back)
}

spec fn Renaming.gives_line(self, now: Line, was: Line) -> Bool {
  @suits(was)
    and is_same_line(now, was)
    and (every at, stop in was.stops {
      now.stops[at] == Stop { ..stop, place: @place(stop.place) }
    })
    and @gives_timing(now.today, was.today)
    and if now.pin is some(pinned_now) and was.pin is some(pinned) {
      @gives_timing(pinned_now, pinned)
    }
}

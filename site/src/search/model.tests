import ../rules/clock { Minute }
import ../rules/sample { sample_network }

data Change { line: u8, out: Minute, back: Minute, is_out: Bool, stop: Bool, hold: line.Hold }

test "the model's costs and buses are the real ones, and its times read back" (
  changes: List<Change>,
) {
  network = sample_network()
  var timetable = limits.todays_timetable(network)
  for change in changes {
    at = Int(change.line) % timetable.size
    line = network.lines[at]
    var timing = timetable[at]
    (timing.out.start, timing.back.start) = (change.out, change.back)
    place = line.stops[if change.stop { 1 } else { line.stops.size - 2 }].place
    timing.trip(if change.is_out { :out } else { :back }).set_hold(place, change.hold)
    timetable[at] = line.tidied(timing)
  }

  model = Model(network, [])
  times = List.filled_by(timetable.size, at => times_of(network.lines[at], timetable[at]))
  var cost = model.links.sum(link => link.cost(times))
  for at, ring in model.rings {
    cost += ring.hold_cost(times[at])
    expect ring.buses(times[at]) == limits.buses_on(network.lines[at], timetable[at])
    expect ring.timing(network.lines[at], times[at]) == timetable[at]
  }

  expect cost == waits.cost(network, timetable)
}

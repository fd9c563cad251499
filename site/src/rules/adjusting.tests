import ./helpers { random_network }
import ./network { Network }

test "a step is refused just when it would break a limit" (seed: u16, is_later: Bool) {
  network = random_network(seed, 3)
  (line, minutes) = (network.lines[0], if is_later { 1 } else { -1 })
  for direction in Direction.all {
    var moved = limits.todays_timetable(network)
    edit start = moved[0].trip(direction).start
    start = (start + minutes).floor_mod(line.headway)
    expect is_taken(network, :start(direction), minutes) == limits.is_allowed(network, moved)

    for stop in line.passed_stops() {
      hold = line.today.trip(direction).hold_at(stop.place) + minutes
      var held = limits.todays_timetable(network)
      if hold >= 0 { held[0].trip(direction).set_hold(stop.place, hold) }
      expect is_taken(network, :hold(direction, stop.place), minutes)
        == (hold >= 0 and limits.is_allowed(network, held))
    }
  }

  expect is_taken(network, :whole_line, minutes) == (line.pin is none)
}

fn is_taken(network: Network, adjustment: Adjustment, minutes: Int) -> Bool {
  _ = adjusted(Plan(network), network.lines[0].id, adjustment, minutes) catch _ { return false }
  true
}

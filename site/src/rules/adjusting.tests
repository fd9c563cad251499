import random
import ./helpers { random_network, random_step }
import ./network { Network }

test "a step is refused just when it would break a limit" (seed: u16, is_later: Bool) {
  network = random_network(seed, 3)
  (line, minutes) = (network.lines[0], if is_later { 1 } else { -1 })
  for direction in Direction.all {
    var moved = limits.todays_timetable(network)
    edit start = moved[0].trip(direction).start
    start = (start + minutes).floor_mod(line.headway)
    expect is_taken(network, :start(direction), minutes) == limits.is_allowed(network, moved)

    for stop in line.passed_stops() {
      hold = line.today.trip(direction).hold_at(stop.place) + minutes
      var held = limits.todays_timetable(network)
      if hold >= 0 { held[0].trip(direction).set_hold(stop.place, hold) }
      expect is_taken(network, :hold(direction, stop.place), minutes)
        == (hold >= 0 and limits.is_allowed(network, held))
    }
  }

  expect is_taken(network, :whole_line, minutes) == (line.pin is none)
}

fn is_taken(network: Network, adjustment: Adjustment, minutes: Int) -> Bool {
  _ = adjusted(Plan(network), network.lines[0].id, adjustment, minutes) catch _ { return false }
  true
}

// A made-up plan whose lines have been moved at random, with no bus to spare.
fn tuned_at_random(seed: Int) -> Plan {
  var rng = random.new(seed), plan = Plan(Network { ..random_network(seed, 4), fleet: 999 })
  for _ in 0..rng.below(10) {
    line = plan.network.lines[rng.below(4)]
    (step, minutes) = random_step(line, edit rng)
    plan = adjusted(copy plan, line.id, step, minutes) catch _ { continue }
  }

  fleet = limits.buses_needed(plan.network, plan.timetable())
  plan.revise(Network { ..plan.network, fleet })
  plan
}

test "putting a line back gives the times that pinning it at today's would" (seed: u16) {
  plan = tuned_at_random(seed)
  for at, line in plan.network.lines {
    if line.pin is not none {
      expect with_line_put_back(plan, line.id) fails Refusal.pinned
      continue
    }

    var network = Network { ..plan.network, fleet: 999 }, pinned = copy plan
    network.lines[at].pin = line.today
    pinned.revise(network)
    is_today = pinned.timetable() == limits.todays_timetable(network)
    buses = limits.buses_needed(network, pinned.timetable())
    if buses > plan.network.fleet and not is_today {
      expect with_line_put_back(plan, line.id) fails Refusal.needs_buses(count) and count == buses
    } else {
      after = with_line_put_back(plan, line.id)
      expect after.network == plan.network and after.timetable() == pinned.timetable()
      expect (after.proposal is none) == is_today
    }
  }
}

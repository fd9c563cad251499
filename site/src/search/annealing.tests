import ../rules/helpers { crossing, going, random_network, town }
import ../rules/limits
import ../rules/line { Trip }
import ../rules/network { Caution, Transfer }
import ../rules/plan { Plan }
import ../rules/waits

fn searched(network: Network, seed: Int) -> List<Timing> {
  start = Plan(network).starting_point() else panic("the fleet is large enough")
  var search = Search(network, start, Plan(network).owed_promises(), seed)
  while not search.is_done() { search.advance(1000) }
  expect search.progress() == 1.0
  expect limits.is_allowed(network, search.best_timetable())
  search.best_timetable()
}

// Tries every timing of the crossing's bus against its train as it runs today.
fn lowest_cost_by_trying_all(network: Network) -> Int {
  var lowest = Int.max_value()
  for out in trips(network.max_hold) {
    for back in trips(network.max_hold) {
      timetable = [network.lines[0].today, Timing { out, back }]
      if limits.is_allowed(network, timetable) {
        lowest = min(lowest, waits.cost(network, timetable))
      }
    }
  }

  lowest
}

fn trips(max_hold: Int) -> List<Trip> {
  var trips = List<Trip>()
  for start in 0..15 {
    for hold in 0..=max_hold {
      var trip = Trip { start }
      trip.set_hold("Cross", hold)
      trips.push(trip)
    }
  }

  trips
}

test "it finds the best timetable of a network that's small enough to try them all" {
  set_time_limit(120s)
  for caution in Caution.all {
    for fleet in 2..=3 {
      var network = Network { ..crossing(), caution, fleet }
      network.lines[0].pin = network.lines[0].today

      // With riders changing both ways, a hold is worth its cost.
      network.put_transfer(Transfer {
        id: 3,
        hub: "Cross",
        from: going(2, :out),
        to: going(1, :out),
        riders: 90,
      })

      expect waits.cost(network, searched(network, fleet)) == lowest_cost_by_trying_all(network)
    }
  }
}

test "it leaves a line alone when moving it would help nobody" {
  network = Network { ..crossing(), transfers: [] }
  expect searched(network, 1) == limits.todays_timetable(network)
}

test "it has nothing to do when every line is pinned, or there are none" {
  var network = crossing()
  for edit line in network.lines { line.pin = line.today }
  expect searched(network, 1) == limits.todays_timetable(network)
  expect searched(Network {}, 1).is_empty()
}

test "on any network, it keeps the limits and its running totals stay true" (
  seed: u16,
  size: u8,
  spare: u8,
) {
  var network = random_network(seed, 1 + size % 6)
  network.fleet = max(network.fleet + Int(spare % 4) - 2, 0)
  start = Plan(network).starting_point() else return
  var search = Search(network, start, Plan(network).owed_promises(), seed)
  search.advance(1500)
  var settled = copy search
  settled.settle()

  for it in [search, settled] {
    found = it.best_timetable()
    expect limits.is_allowed(network, found)
    expect waits.cost(network, found) <= waits.cost(network, start)
    expect it.best_score.1 / tie_scale == waits.cost(network, found)
  }
}

test "whatever its seed, it makes Town's connection by moving just one start" {
  var best = limits.todays_timetable(town())
  best[0].out.start = 27
  for seed in 0..10 {
    var search = Search(town(), limits.todays_timetable(town()), [], seed)
    while not search.is_done() { search.advance(1000) }
    search.settle()
    expect search.best_timetable() == best
  }
}

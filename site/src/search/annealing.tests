import ../rules/adjusting
import ../rules/helpers {
  crossing, going, half_hourly, promised, random_network, random_step, town,
}
import ../rules/limits
import ../rules/line { Trip }
import ../rules/network { Caution, Footpath, Transfer }
import ../rules/plan { Plan }
import ../rules/promises
import ../rules/waits

fn searched(network: Network, seed: Int) -> List<Timing> {
  start = Plan(network).starting_point() else panic("the fleet is large enough")
  var search = Search(network, start, Plan(network).owed_promises(), seed)
  while not search.is_done() { search.advance(1000) }
  expect search.progress() == 1.0
  expect limits.is_allowed(network, search.best_timetable())
  search.best_timetable()
}

// Tries every timing of the crossing's bus against its train as it runs today.
fn lowest_cost_by_trying_all(network: Network) -> Int {
  var lowest = Int.max_value()
  for out in trips(network.max_hold) {
    for back in trips(network.max_hold) {
      timetable = [network.lines[0].today, Timing { out, back }]
      if limits.is_allowed(network, timetable) {
        lowest = min(lowest, waits.cost(network, timetable))
      }
    }
  }

  lowest
}

fn trips(max_hold: Int) -> List<Trip> {
  var trips = List<Trip>()
  for start in 0..15 {
    for hold in 0..=max_hold {
      var trip = Trip { start }
      trip.set_hold("Cross", hold)
      trips.push(trip)
    }
  }

  trips
}

test "it finds the best timetable of a network that's small enough to try them all" {
  set_time_limit(120s)
  for caution in Caution.all {
    for fleet in 2..=3 {
      var network = Network { ..crossing(), caution, fleet }
      network.lines[0].pin = network.lines[0].today

      // With riders changing both ways, a hold is worth its cost.
      network.put_transfer(Transfer {
        id: 3,
        hub: "Cross",
        from: going(2, :out),
        to: going(1, :out),
        riders: 90,
      })

      expect waits.cost(network, searched(network, fleet)) == lowest_cost_by_trying_all(network)
    }
  }
}

test "it leaves a line alone when moving it would help nobody" {
  network = Network { ..crossing(), transfers: [] }
  expect searched(network, 1) == limits.todays_timetable(network)
}

test "it has nothing to do when every line is pinned, or there are none" {
  var network = crossing()
  for edit line in network.lines { line.pin = line.today }
  expect searched(network, 1) == limits.todays_timetable(network)
  expect searched(Network {}, 1).is_empty()
}

test "on any network, it keeps the limits and its running totals stay true" (
  seed: u16,
  size: u8,
  spare: u8,
) {
  var network = random_network(seed, 1 + size % 6)
  network.fleet = max(network.fleet + Int(spare % 4) - 2, 0)
  start = Plan(network).starting_point() else return
  var search = Search(network, start, Plan(network).owed_promises(), seed)
  search.advance(1500)
  var settled = copy search
  settled.settle()

  for it in [search, settled] {
    found = it.best_timetable()
    expect limits.is_allowed(network, found)
    expect waits.cost(network, found) <= waits.cost(network, start)
    expect it.best_score.1 / tie_scale == waits.cost(network, found)
  }
}

test "whatever its seed, it makes Town's connection by moving just one start" {
  var best = limits.todays_timetable(town())
  best[0].out.start = 27
  for seed in 0..10 {
    var search = Search(town(), limits.todays_timetable(town()), [], seed)
    while not search.is_done() { search.advance(1000) }
    search.settle()
    expect search.best_timetable() == best
  }
}

// The promises that a timetable breaks and its cost, if it's one that a search may end at.
fn rank(plan: Plan, timetable: [Timing]) -> (Int, Int)? {
  network = plan.network
  if not limits.is_allowed(network, timetable) { return none }
  if not plan.owed_promises().all(it => promises.is_kept(network, timetable, it)) { return none }
  (promises.tally(network, timetable).broken, waits.cost(network, timetable))
}

test "it keeps as many promises as trying every timetable does, and then costs as little" {
  set_time_limit(120s)
  seed = each(0..8)
  var rng = random.new(seed), network = Network { ..crossing(), fleet: 2 + seed % 2, max_hold: 2 }
  network.lines[0].pin = network.lines[0].today
  network.transfers += [
    Transfer { id: 3, hub: "Cross", from: going(2, :out), to: going(1, :out), riders: 0 },
    Transfer { id: 4, hub: "Cross", from: going(1, :back), to: going(2, :back), riders: 90 },
  ]

  for edit transfer in network.transfers {
    least = rng.below(12)
    transfer.promise = promised(least, least + rng.below(7))
  }

  plan = Plan(network)
  ranks = trips(2).flat_map(out => {
    trips(2).filter_map(back => rank(plan, [network.lines[0].today, Timing { out, back }]))
  })

  expect rank(plan, searched(network, seed)) == ranks.min()
}

// A timetable that random steps by hand have led to. Trains move as a whole, as in a search.
fn stepped_at_random(network: Network, edit rng: random.Rng) -> List<Timing> {
  var plan = Plan(network)
  _ = plan.propose(plan.starting_point() else panic("the fleet is large enough"))
  for _ in 0..20 * network.lines.size {
    line = network.lines[rng.below(network.lines.size)]
    (step, minutes) = random_step(line, edit rng)
    if step != :whole_line and not line.uses_buses() { continue }
    plan = adjusting.adjusted(plan, line.id, step, minutes) catch _ { continue }
  }

  plan.timetable()
}

// Promises the first ten transfers just the waits that some allowed timetable gives them.
fn with_keepable_promises(network: Network, seed: Int) -> Network {
  var rng = random.new(seed), promising = network
  timetable = stepped_at_random(network, edit rng)
  for at, edit transfer in promising.transfers {
    counted = promises.counted_waits(waits.meeting(network, timetable, network.transfers[at]))
    if at < 10 { transfer.promise = promised(counted.min(), counted.max()) }
  }

  promising
}

test "on a dozen lines, it keeps ten exact promises that can all be kept" {
  set_time_limit(180s)
  seed = each(0..8)
  var network = random_network(seed, 12)

  // Promises are hardest to keep between infrequent lines, and among a few, with no bus to spare.
  for edit line in network.lines { line.headway = 30 }
  network.transfers.sort_by(transfer => max(transfer.from.line, transfer.to.line))
  network.fleet = limits.buses_needed(network, limits.leanest_timetable(network)) + seed % 2

  network = with_keepable_promises(network, seed)
  expect promises.tally(network, searched(network, seed)) == promises.Tally { kept: 10, broken: 0 }
}

test "with any promises, it keeps the limits and those it owes, and its totals stay true" (
  seed: u16,
  size: u8,
) {
  var network = with_keepable_promises(random_network(seed, 2 + size % 4), seed)
  var rng = random.new(seed)
  for edit transfer in network.transfers {
    least = rng.below(8)
    if rng.below(2) == 0 { transfer.promise = promised(least, least + rng.below(20)) }
  }

  (plan, start) = (Plan(network), limits.todays_timetable(network))
  var search = Search(network, start, plan.owed_promises(), seed)
  search.advance(1500)
  expect search.breach == search.model.links.sum(link => link.breach(search.times))
  var settled = copy search
  settled.settle()

  for it in [search, settled] {
    found =
      rank(plan, it.best_timetable()) else panic("it broke a limit, or a promise that it owes")
    expect rank(plan, start) is some(first) and found <= first
    expect it.best_score.1 / tie_scale == found.1
  }
}

test "it keeps a promise that takes several holds, though each alone only costs riders" {
  places = ["North", "First", "A", "B", "C", "Last", "South"]
  var train = Line { ..half_hourly(1, "T", places, [8; 6]), kind: :train, headway: 60 }
  var bus = Line { ..half_hourly(2, "B", places, [5; 6]), headway: 60 }
  train.pin = train.today
  for edit stop in bus.stops { stop.aboard = 900 }

  // The bus has to leave First with the train, and lose 9 of the 12 minutes that it gains by Last.
  var network = Network { lines: [train, bus], fleet: 9 }
  (by_train, by_bus) = (going(1, :out), going(2, :out))
  network.transfers = [
    Transfer {
      id: 1,
      hub: "First",
      from: by_train,
      to: by_bus,
      riders: 1,
      promise: promised(0, 0),
    },
    Transfer { id: 2, hub: "Last", from: by_bus, to: by_train, riders: 1, promise: promised(0, 3) },
  ]
  for hub in ["First", "Last"] { network.set_walk(Footpath.between(hub, "", ""), 0) }

  found = searched(network, each(0..4))
  expect promises.tally(network, found).kept == 2 and bus.time_held(found[1].out) == 9
}

import random
import ./adjusting { Adjustment }
import ./clock
import ./limits
import ./line { Direction, Kind, Leg, Line, Riders, Stop, Timing, Trip }
import ./network { Caution, Footpath, Network, Promise, PromisedWait, Service, Transfer }

// A network that's small enough to work out by hand. At the Cross, where the walk is 3 minutes:
//   the train comes out at :58 and :28, and goes back at :12 and :42,
//   the bus goes out at :00, :15, :30 and :45, and comes back at :09, :24, :39 and :54.
// So 60 riders from the train wait 14 minutes, and 20 from the bus wait 0 or 15.
pub fn crossing() -> Network {
  train = Line {
    id: 1,
    name: "T",
    kind: :train,
    color: 0,
    headway: 30,
    turnaround: 5,
    stops: through_the_cross("North", "Rail", "South", aboard: 100),
    legs: [Leg { out: 10, back: 10 }, Leg { out: 8, back: 8 }],
    today: Timing { out: Trip { start: 18 }, back: Trip { start: 4 } },
  }

  bus = Line {
    id: 2,
    name: "B",
    kind: :bus,
    color: 1,
    headway: 15,
    turnaround: 3,
    stops: through_the_cross("West", "Bay", "East", aboard: 10),
    legs: [Leg { out: 5, back: 6 }, Leg { out: 6, back: 6 }],
    today: Timing { out: Trip { start: 10 }, back: Trip { start: 3 } },
  }

  var network = Network { name: "Crossing", lines: [train, bus], fleet: 3 }
  network.set_walk(Footpath.between("Cross", "Rail", "Bay"), 3)
  network.transfers = [
    Transfer { id: 1, hub: "Cross", from: going(2, :back), to: going(1, :back), riders: 20 },
    Transfer { id: 2, hub: "Cross", from: going(1, :out), to: going(2, :out), riders: 60 },
  ]

  network
}

pub fn going(line: Int, direction: Direction) -> Service { Service { line, direction } }

fn through_the_cross(first: Str, platform: Str, last: Str, aboard: Int = 0) -> List<Stop> {
  [
    Stop { place: first, platform: "" },
    Stop { place: "Cross", platform, aboard },
    Stop { place: last, platform: "" },
  ]
}

// Bus 1 is held 4 minutes at the Depot, where no other line calls. It reaches Central at :28 and
// :58, so its 60 riders walk 3 minutes, just miss the pinned train, and wait 29.
pub fn town() -> Network {
  var bus = half_hourly(1, "1", ["West", "Depot", "Central"], [10, 14], back: 5)
  bus.stops[1].aboard = 40
  bus.stops[2].platform = "A"
  bus.today.out.set_hold("Depot", 4)

  var train = Line { ..half_hourly(2, "R", ["Central", "East"], [20]), kind: :train }
  train.stops[0].platform = "B"
  train.pin = train.today

  var network = Network { name: "Town", lines: [bus, train], fleet: 3 }
  network.set_walk(Footpath.between("Central", "A", "B"), 3)
  network.transfers = [
    Transfer { id: 1, hub: "Central", from: going(1, :out), to: going(2, :out), riders: 60 },
  ]

  network
}

// Town, with bus 2 from the Depot, which makes that a hub. Its lines are 1, 2 and R, in that order.
pub fn town_with_bus_2() -> Network {
  var network = Network { ..town(), fleet: 4 }
  network.lines.insert(1, half_hourly(3, "2", ["Depot", "North"], [10], back: 15))
  network
}

pub fn promised(least: PromisedWait?, longest: PromisedWait?) -> Promise {
  Promise { least, longest }
}

// Town, with a promise from 1 to R.
pub fn town_promising(least: PromisedWait?, longest: PromisedWait?) -> Network {
  var network = town()
  network.transfers[0].promise = promised(least, longest)
  network
}

// Adds pinned train Q, which leaves Central at :15, so riders from bus 1 wait 14 minutes for it.
pub fn with_train_q(
  take network: Network,
  riders: Riders,
  promise: Promise = Promise {},
) -> Network {
  var train = Line { ..half_hourly(3, "Q", ["Central", "South"], [20], back: 15), kind: :train }
  train.stops[0].platform = "B"
  train.today.out.start = 15
  train.pin = train.today
  network.put_line(train)
  network.put_transfer(Transfer {
    id: 2,
    hub: "Central",
    from: going(1, :out),
    to: going(3, :out),
    riders,
    promise,
  })

  network
}

// A bus that leaves its first stop at :00, and takes as long each way.
pub fn half_hourly(id: Int, name: Str, places: [Str], runs: [Int], back: Int = 0) -> Line {
  Line {
    id,
    name,
    kind: :bus,
    color: id % 10,
    headway: 30,
    turnaround: 5,
    stops: places.map(place => Stop { place, platform: "" }),
    legs: runs.map(run => Leg { out: run, back: run }),
    today: Timing { out: Trip { start: 0 }, back: Trip { start: back } },
  }
}

// A made-up city with every kind of line and frequency, some pins, and some holds today, at hubs
// and away from them. Its fleet is what today needs.
pub fn random_network(seed: Int, line_count: Int) -> Network {
  var rng = random.new(seed)
  var network = Network {
    max_hold: rng.below(4),
    delay: rng.between(1, 5),
    caution: Caution.all[rng.below(3)],
  }

  places = List.filled_by(4 + line_count / 2, number => "Place {number}")
  for id in 1..=line_count { network.lines.push(random_line(edit rng, id, places)) }

  hubs = network.hubs()
  for _ in 0..line_count * 6 {
    hub = rng.choice(hubs) else break
    from = rng.choice(network.arriving_at(hub)) else continue
    to = rng.choice(network.leaving(hub)) else continue
    transfer = Transfer { id: network.next_transfer_id(), hub, from, to, riders: rng.below(100) }
    if not network.serves(transfer) or network.has_twin_of(transfer) { continue }
    network.put_transfer(transfer)
    network.set_walk(network.footpath(hub, from, to) else continue, rng.below(6))
  }

  network.fleet = limits.buses_needed(network, limits.todays_timetable(network))
  network
}

fn random_line(edit rng: random.Rng, id: Int, places: [Text]) -> Line {
  var stops = rng.sample(places, rng.between(2, 4)).map(place => {
    Stop { place, platform: "{rng.below(3)}", aboard: rng.below(60) }
  })

  // No other line calls here.
  depot = "Depot {id}"
  if rng.below(2) == 0 {
    stops.insert(rng.between(1, stops.size - 1), Stop { place: depot, platform: "", aboard: 40 })
  }

  var line = Line {
    id,
    name: "L{id}",
    color: id % 10,
    kind: if rng.below(4) == 0 { Kind.all[rng.below(3)] } else { :bus },
    headway: clock.headways[rng.below(clock.headways.size)],
    turnaround: rng.below(9),
    legs: List.filled_by(stops.size - 1, _ => Leg {
      out: rng.between(2, 25),
      back: rng.between(2, 25),
    }),
    stops,
    today: Timing { out: Trip { start: rng.below(60) }, back: Trip { start: rng.below(60) } },
  }

  if rng.below(3) == 0 {
    line.today.back.set_hold(line.stops[1].place, rng.between(1, 5))
  }

  for direction in Direction.all { line.today.trip(direction).set_hold(depot, rng.below(6)) }

  line.today = line.tidied(copy line.today)
  if rng.below(5) == 0 { line.pin = line.today }
  line
}

// A step that she might ask for on this line, and by how many minutes. It may well be refused.
pub fn random_step(line: Line, edit rng: random.Rng) -> (Adjustment, Int) {
  way = Direction.all[rng.below(2)]
  var steps: List<(Adjustment, Int)> = [
    (:whole_line, rng.between(-30, 30)),
    (:start(way), rng.between(-9, 9)),
  ]

  for stop in line.passed_stops() {
    longest_cut = max(line.today.trip(way).hold_at(stop.place), 1)
    steps.push((:hold(way, stop.place), rng.between(-longest_cut, 3)))
  }

  steps[rng.below(steps.size)]
}

// The made-up city that a first visit opens on, where the lines keep just missing each other.
import ./clock { Headway, Minute }
import ./line { Direction, Kind, Leg, Line, Riders, Stop, Timing, Trip, Turnaround }
import ./network { Footpath, Network, Service, Transfer, Walk, WalkTime }

const central = "Central Station"
const market = "Market Square"
const northgate = "Northgate"

pub fn sample_network() -> Network {
  var network = Network { name: "Eastmere, weekday daytime", fleet: 22, walks: walks() }
  add_lines(edit network)
  add_transfers(edit network)
  network
}

fn stop(place: Str, platform: Str = "", aboard: Riders = 0) -> Stop {
  Stop { place, platform, aboard }
}

fn add_line(
  edit network: Network,
  name: Str,
  kind: Kind,
  headway: Headway,
  turnaround: Turnaround,
  starts: (Minute, Minute),
  take stops: List<Stop>,
  runs: [(Int, Int)],
) {
  id = network.next_line_id()
  legs = runs.map(((out, back)) => Leg { out, back })
  today = Timing { out: Trip { start: starts.0 }, back: Trip { start: starts.1 } }
  network.put_line(Line { id, name, kind, color: id - 1, headway, turnaround, stops, legs, today })
}

// Each has its name, kind, headway, turnaround and two starting minutes, and then its stops and the
// running times out and back between them.
fn add_lines(edit network: Network) {
  add_line(
    edit network,
    "S1",
    :train,
    30,
    8,
    (4, 20),
    [stop("Airport"), stop(central, "Rail", 600), stop(northgate, "Rail", 420), stop("Wold End")],
    [(14, 14), (7, 7), (16, 16)],
  )
  add_line(
    edit network,
    "4",
    :bus,
    10,
    4,
    (3, 7),
    [stop("Harbor"), stop(central, "A", 70), stop(market, "East", 90), stop("University")],
    [(9, 10), (6, 6), (11, 12)],
  )
  add_line(
    edit network,
    "7",
    :bus,
    15,
    5,
    (5, 6),
    [stop(central, "B"), stop(market, "West", 45), stop(northgate, "1", 30), stop("Hospital")],
    [(7, 7), (9, 10), (6, 6)],
  )
  add_line(
    edit network,
    "12",
    :bus,
    15,
    4,
    (9, 11),
    [stop("Fenside"), stop(market, "West", 40), stop("Old Mill")],
    [(13, 14), (10, 10)],
  )
  add_line(
    edit network,
    "23",
    :bus,
    30,
    6,
    (20, 28),
    [stop(central, "B"), stop("Larkfield")],
    [(21, 22)],
  )
  add_line(
    edit network,
    "31",
    :bus,
    30,
    5,
    (16, 12),
    [stop("Heron Lake"), stop(northgate, "2", 15), stop(market, "East")],
    [(12, 12), (9, 10)],
  )
  add_line(
    edit network,
    "90",
    :school,
    30,
    5,
    (7, 14),
    [stop(northgate, "2"), stop("High School")],
    [(9, 9)],
  )
}

fn walks() -> List<Walk> {
  entries: List<(Text, Text, Text, WalkTime)> = [
    (central, "Rail", "A", 4), (central, "Rail", "B", 3), (central, "A", "B", 2),
    (market, "East", "West", 2), (market, "East", "East", 1), (market, "West", "West", 1),
    (northgate, "Rail", "1", 3), (northgate, "Rail", "2", 3), (northgate, "1", "2", 1),
  ]

  entries.map(((hub, a, b, minutes)) => Walk { path: Footpath.between(hub, a, b), minutes })
}

fn add_transfers(edit network: Network) {
  entries: List<(Text, Text, Direction, Text, Direction, Riders)> = [
    (central, "S1", :out, "23", :out, 96),
    (central, "23", :back, "S1", :back, 84),
    (central, "S1", :out, "7", :out, 72),
    (central, "4", :out, "S1", :out, 60),
    (central, "7", :back, "S1", :back, 48),
    (central, "23", :back, "4", :out, 30),
    (market, "12", :out, "7", :back, 88),
    (market, "7", :out, "12", :back, 76),
    (market, "31", :out, "4", :out, 54),
    (market, "4", :back, "31", :back, 42),
    (market, "12", :back, "7", :out, 36),
    (market, "31", :out, "12", :out, 24),
    (northgate, "S1", :back, "90", :out, 34),
    (northgate, "31", :out, "S1", :back, 66),
    (northgate, "S1", :out, "31", :back, 80),
    (northgate, "S1", :back, "7", :out, 52),
    (northgate, "7", :out, "90", :out, 40),
    (northgate, "7", :back, "S1", :out, 28),
  ]

  for (hub, feeder, arriving, onward, leaving, riders) in entries {
    (from, to) = (service(network, feeder, arriving), service(network, onward, leaving))
    network.put_transfer(Transfer { id: network.next_transfer_id(), hub, from, to, riders })
  }
}

fn service(network: Network, name: Str, direction: Direction) -> Service {
  line =
    network.lines.first_where(line => line.name == name) else panic("the sample has no such line")
  Service { line: line.id, direction }
}

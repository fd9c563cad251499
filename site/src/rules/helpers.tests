import ./line { Leg, Line, Stop, Timing, Trip }
import ./network { Footpath, Network, Service, Transfer }

// A network that's small enough to work out by hand. At the Cross, where the walk is 3 minutes:
//   the train comes out at :58 and :28, and goes back at :12 and :42,
//   the bus goes out at :00, :15, :30 and :45, and comes back at :09, :24, :39 and :54.
// So 60 riders from the train wait 14 minutes, and 20 from the bus wait 0 or 15.
pub fn crossing() -> Network {
  train = Line {
    id: 1,
    name: "T",
    kind: :train,
    color: 0,
    headway: 30,
    turnaround: 5,
    stops: through_the_cross("North", "Rail", "South", aboard: 100),
    legs: [Leg { out: 10, back: 10 }, Leg { out: 8, back: 8 }],
    today: Timing { out: Trip { start: 18 }, back: Trip { start: 4 } },
  }

  bus = Line {
    id: 2,
    name: "B",
    kind: :bus,
    color: 1,
    headway: 15,
    turnaround: 3,
    stops: through_the_cross("West", "Bay", "East", aboard: 10),
    legs: [Leg { out: 5, back: 6 }, Leg { out: 6, back: 6 }],
    today: Timing { out: Trip { start: 10 }, back: Trip { start: 3 } },
  }

  var network = Network { name: "Crossing", lines: [train, bus], fleet: 3 }
  network.set_walk(Footpath.between("Cross", "Rail", "Bay"), 3)
  network.transfers = [
    Transfer { id: 1, hub: "Cross", from: going(2, :back), to: going(1, :back), riders: 20 },
    Transfer { id: 2, hub: "Cross", from: going(1, :out), to: going(2, :out), riders: 60 },
  ]

  network
}

pub fn going(line: Int, direction: line.Direction) -> Service { Service { line, direction } }

fn through_the_cross(first: Str, platform: Str, last: Str, aboard: Int = 0) -> List<Stop> {
  [
    Stop { place: first, platform: "" },
    Stop { place: "Cross", platform, aboard },
    Stop { place: last, platform: "" },
  ]
}

import ./clock { Headway, Minute }

// It takes 21 minutes out and 23 back, and 5 to turn around.
fn quay_line() -> Line {
  Line {
    id: 1,
    name: "7",
    kind: :bus,
    color: 0,
    headway: 15,
    turnaround: 5,
    stops: ["Quay", "Mill", "Park", "Zoo"].map(place => Stop { place, platform: "A" }),
    legs: [Leg { out: 4, back: 5 }, Leg { out: 7, back: 7 }, Leg { out: 10, back: 11 }],
    today: starting(0, 11),
  }
}

fn starting(out: Minute, back: Minute) -> Timing {
  Timing { out: Trip { start: out }, back: Trip { start: back } }
}

fn times(line: Line, timing: Timing, direction: Direction) -> List<Text> {
  line.calls(timing, direction).map(call => "{call.stop.place} {call.arrival}-{call.departure}")
}

test "a hold delays every later stop, in its own direction only" {
  var timing = starting(0, 11)
  timing.out.set_hold("Mill", 2)
  expect times(quay_line(), timing, :out) == ["Quay 0-0", "Mill 4-6", "Park 13-13", "Zoo 23-23"]
  expect times(quay_line(), timing, :back)
    == ["Zoo 11-11", "Park 22-22", "Mill 29-29", "Quay 34-34"]
}

test "nothing arrives at the start of a direction, or leaves from its end" {
  line = quay_line()
  expect line.arrivals(line.today, :out, "Quay") is none
  expect line.departures(line.today, :out, "Zoo") is none
  expect line.arrivals(line.today, :back, "Quay")?.minutes() == [4, 19, 34, 49]
  expect line.departures(line.today, :out, "Elsewhere") is none
}

test "a hold that eats into the turnaround costs a bus" {
  line = quay_line()
  var timing = starting(0, 11)
  expect (line.layover(timing, :out), line.layover(timing, :back)) == (5, 11)
  expect line.vehicles(timing) == 4

  timing.out.set_hold("Park", 1)
  expect line.layover(timing, :out) == 19
  expect line.vehicles(timing) == 5
}

// Runs a long day minute by minute, and takes a bus from the depot whenever none is ready.
fn buses_taken_from_depot(line: Line, timing: Timing) -> Int {
  var ready_at: List<List<Int>> = [[], []], taken = 0
  for now in 0..1500 {
    for direction in Direction.all {
      calls = line.calls(timing, direction)
      if (now - calls[0].departure) % line.headway != 0 { continue }
      edit waiting = ready_at[Int(direction)]
      if waiting.find_where(time => time <= now) is some(bus) {
        _ = waiting.remove(bus)
      } else {
        taken += 1
      }

      trip_time = calls[calls.size - 1].arrival - calls[0].departure
      ready_at[Int(direction.opposite())].push(now + trip_time + line.turnaround)
    }
  }

  taken
}

test "the count of buses is what a depot would have to send out" (
  headway: Headway,
  turnaround: Turnaround,
  out: Minute,
  back: Minute,
  hold: Hold,
  back_hold: Hold,
) {
  line = Line { ..quay_line(), headway, turnaround }
  var timing = starting(out, back)
  timing.out.set_hold("Mill", hold)
  timing.back.set_hold("Park", back_hold)
  expect line.vehicles(timing) == buses_taken_from_depot(line, timing)
  expect line.vehicles(line.shifted(timing, hold)) == line.vehicles(timing)
}

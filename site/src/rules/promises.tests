import ./clock { Headway, Minute, Pattern }
import ./helpers { promised, town, town_promising }
import ./limits
import ./network { PromisedWait, WalkTime }

fn town_meeting(headway: Headway, start: Minute) -> Meeting {
  var network = town()
  (network.lines[0].headway, network.lines[0].today.out.start) = (headway, start)
  waits.meeting(network, limits.todays_timetable(network), network.transfers[0])
}

test "of the arrivals that are matched with one departure, only the last counts" {
  meeting = town_meeting(10, 0)
  expect meeting.connections().map(made => made.wait) == [19, 9, 29, 19, 9, 29]
  expect counted_waits(meeting) == [9, 9]
  expect keeps(meeting, promised(5, 9)) and not keeps(meeting, promised(5, 8))
  expect counted_waits(town_meeting(20, 7)) == [12, 2]
}

test "a range includes its ends, and a blank sets no limit" {
  meeting = town_meeting(30, 0)
  expect keeps(meeting, promised(29, 29))
  expect keeps(meeting, promised(29, none)) and not keeps(meeting, promised(30, none))
  expect keeps(meeting, promised(none, 29)) and not keeps(meeting, promised(none, 28))
}

// Watches the platform for three hours, and notes how long the last riders to come have stood there
// as each departure takes them.
fn watched_waits(meeting: Meeting) -> List<Int> {
  var seen = List<Int>(), came_at: Int? = none
  for now in 0..180 {
    if (now - meeting.walk - meeting.arrivals.time) % meeting.arrivals.headway == 0 {
      came_at = now
    }

    if (now - meeting.departures.time) % meeting.departures.headway == 0
        and came_at.take() is some(came) {
      seen.push(now - came)
    }
  }

  seen
}

test "a promise is kept just when someone watching the platform would say so" (
  arrives: Minute,
  walk: WalkTime,
  leaves: Minute,
  ends: (PromisedWait, PromisedWait),
) {
  (least, longest) = (min(ends.0, ends.1), max(ends.0, ends.1))
  for feeder in clock.headways {
    for onward in clock.headways {
      meeting = Meeting {
        arrivals: Pattern { time: arrives, headway: feeder },
        walk,
        departures: Pattern { time: leaves, headway: onward },
      }

      seen = watched_waits(meeting)
      expect Set.of(counted_waits(meeting)) == Set.of(seen)
      expect keeps(meeting, promised(least, longest)) == seen.all(wait => least <= wait <= longest)
    }
  }
}

test "the frequencies rule a promise out just when no starting minute keeps it" (
  feeder: Headway,
  onward: Headway,
  least: u8,
  width: u8,
) {
  var network = town_promising(Int(least % 16), Int(least % 16 + width % 32))
  (network.lines[0].headway, network.lines[1].headway) = (feeder, onward)
  var timetable = limits.todays_timetable(network), can_be_kept = false
  for start in 0..60 {
    timetable[0].out.start = start
    if is_kept(network, timetable, network.transfers[0]) { can_be_kept = true }
  }

  expect obstacle(network, network.transfers[0])
    == if can_be_kept { none } else { some(:frequencies) }
}

test "two pins rule a promise out by where they are, and not by today's times" {
  var network = town_promising(5, 8), pin = network.lines[0].today
  expect obstacle(network, network.transfers[0]) is none
  network.lines[0].pin = pin
  expect obstacle(network, network.transfers[0]) == :pins

  pin.out.start = 24
  network.lines[0].pin = pin
  expect obstacle(network, network.transfers[0]) is none
  expect obstacle(network, Transfer { ..network.transfers[0], promise: promised(29, 29) }) == :pins

  // Unpinning wouldn't help with this one.
  expect obstacle(network, Transfer { ..network.transfers[0], promise: promised(30, none) })
    == :frequencies
}

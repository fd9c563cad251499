import ./clock { Headway, Minute, Pattern }
import ./helpers { promised, town }
import ./limits
import ./network { PromisedWait, WalkTime }

fn town_meeting(headway: Headway, start: Minute) -> Meeting {
  var network = town()
  (network.lines[0].headway, network.lines[0].today.out.start) = (headway, start)
  waits.meeting(network, limits.todays_timetable(network), network.transfers[0])
}

test "of the arrivals that are matched with one departure, only the last counts" {
  meeting = town_meeting(10, 0)
  expect meeting.connections().map(made => made.wait) == [19, 9, 29, 19, 9, 29]
  expect counted_waits(meeting) == [9, 9]
  expect keeps(meeting, promised(5, 9)) and not keeps(meeting, promised(5, 8))
  expect counted_waits(town_meeting(20, 7)) == [12, 2]
}

test "a range includes its ends, and a blank sets no limit" {
  meeting = town_meeting(30, 0)
  expect keeps(meeting, promised(29, 29))
  expect keeps(meeting, promised(29, none)) and not keeps(meeting, promised(30, none))
  expect keeps(meeting, promised(none, 29)) and not keeps(meeting, promised(none, 28))
}

// Watches the platform for three hours, and notes how long the last riders to come have stood there
// as each departure takes them.
fn watched_waits(meeting: Meeting) -> List<Int> {
  var seen = List<Int>(), came_at: Int? = none
  for now in 0..180 {
    if (now - meeting.walk - meeting.arrivals.time) % meeting.arrivals.headway == 0 {
      came_at = now
    }

    if (now - meeting.departures.time) % meeting.departures.headway == 0
        and came_at.take() is some(came) {
      seen.push(now - came)
    }
  }

  seen
}

test "a promise is kept just when someone watching the platform would say so" (
  arrives: Minute,
  walk: WalkTime,
  leaves: Minute,
  ends: (PromisedWait, PromisedWait),
) {
  (least, longest) = (min(ends.0, ends.1), max(ends.0, ends.1))
  for feeder in clock.headways {
    for onward in clock.headways {
      meeting = Meeting {
        arrivals: Pattern { time: arrives, headway: feeder },
        walk,
        departures: Pattern { time: leaves, headway: onward },
      }

      seen = watched_waits(meeting)
      expect Set.of(counted_waits(meeting)) == Set.of(seen)
      expect keeps(meeting, promised(least, longest)) == seen.all(wait => least <= wait <= longest)
    }
  }
}

// Why the waits that the code looks at decide a promise.
part of promises

// The hour's arrivals are just the minutes on the face at which one happens.
proof fn wait_is_listed(meeting: Meeting, arrival: Int) {
  require 0 <= arrival < 60 and meeting.arrivals.happens_at(arrival)
  claim defined.waits(meeting).has(defined.wait(meeting, arrival))

  spec headway = meeting.arrivals.headway
  prove arrival / headway < 60 / headway
    and meeting.arrivals.time.floor_mod(headway) + arrival / headway * headway == arrival

  prove defined.waits(meeting)[arrival / headway] == defined.wait(meeting, arrival)
}

proof fn listed_wait_counts(meeting: Meeting, trip: Int) {
  spec (waits, headway) = (defined.waits(meeting), meeting.arrivals.headway)

  require 0 <= trip < waits.size and waits[trip] < headway

  claim any arrival in 0..60 {
    defined.counts(meeting, arrival) and defined.wait(meeting, arrival) == waits[trip]
  }
}

proof fn hours_change_nothing(minutes: Int, time: Int, headway: Headway) {
  claim (minutes - time.floor_mod(60)).floor_mod(headway) == (minutes - time).floor_mod(headway)
  claim (time.floor_mod(60) - minutes).floor_mod(headway) == (time - minutes).floor_mod(headway)
  claim (minutes.floor_mod(headway) - time).floor_mod(headway)
    == (minutes - time).floor_mod(headway)
}

spec fn is_moved(moved: Meeting, meeting: Meeting) -> Bool {
  (arrivals, departures) = (meeting.arrivals, meeting.departures)
  (moved.arrivals.time, moved.arrivals.headway) == (0, arrivals.headway)
    and moved.walk == 0
    and moved.departures.headway == departures.headway
    and moved.departures.time
      == (departures.time - arrivals.time - meeting.walk).floor_mod(departures.headway)
}

proof fn moved_wait_is_the_same(meeting: Meeting, moved: Meeting, arrival: Int) {
  require is_moved(moved, meeting)

  spec (arrivals, departures) = (meeting.arrivals, meeting.departures)
  spec same = (arrival + arrivals.time).floor_mod(60)
  claim defined.wait(meeting, same) == defined.wait(moved, arrival)
  claim arrivals.happens_at(same) == moved.arrivals.happens_at(arrival)

  hours_change_nothing(arrivals.time, arrival + arrivals.time, arrivals.headway)
  hours_change_nothing(departures.time - meeting.walk, arrival + arrivals.time, departures.headway)
  hours_change_nothing(departures.time - arrivals.time - meeting.walk, arrival, departures.headway)
}

// Moving both sides of a meeting by the same minutes changes none of its waits.
proof fn only_the_gap_matters(meeting: Meeting, moved: Meeting, promise: Promise) {
  require is_moved(moved, meeting) and defined.keeps(meeting, promise)
  claim defined.keeps(moved, promise)

  prove every arrival in 0..60 {
    if defined.counts(moved, arrival) { defined.is_in_range(defined.wait(moved, arrival), promise) }
  } by {
    moved_wait_is_the_same(meeting, moved, arrival)
  }
}

// Two timings can be equal and still list their holds in a different order.
proof fn equal_timings_call_alike(line: Line, a: Timing, b: Timing, legs: Int) {
  require a == b and 0 <= legs <= line.legs.size
  claim every direction: Direction {
    stop = defined.stop_after(line, direction, legs)
    defined.arrival(line, a, direction, stop) == defined.arrival(line, b, direction, stop)
      and defined.departure(line, a, direction, stop) == defined.departure(line, b, direction, stop)
  }

  if legs > 0 { equal_timings_call_alike(line, a, b, legs - 1) }
}

spec fn agree_on(network: Network, first: [Timing], second: [Timing], transfer: Transfer) -> Bool {
  first.size == network.lines.size
    and second.size == network.lines.size
    and every at, line in network.lines {
      if line.id == transfer.from.line or line.id == transfer.to.line { first[at] == second[at] }
    }
}

// A transfer has just one meeting, and only its own two lines' times go into that.
proof fn meetings_agree(
  a: Meeting,
  b: Meeting,
  network: Network,
  first: [Timing],
  second: [Timing],
  transfer: Transfer,
) {
  require defined.is_sound(network) and agree_on(network, first, second, transfer)
  require defined.is_meeting(a, network, first, transfer)
  claim defined.is_meeting(b, network, second, transfer) == (a == b)

  prove every at, line in network.lines {
    every stop in 0..line.stops.size {
      every direction: Direction {
        if first[at] == second[at] {
          defined.arrival(line, first[at], direction, stop)
              == defined.arrival(line, second[at], direction, stop)
            and defined.departure(line, first[at], direction, stop)
              == defined.departure(line, second[at], direction, stop)
        }
      }
    }
  } by {
    equal_timings_call_alike(line, first[at], second[at], defined.stop_after(line, direction, stop))
  }
}

proof fn meeting_decides(
  meeting: Meeting,
  network: Network,
  first: [Timing],
  second: [Timing],
  transfer: Transfer,
) {
  require defined.is_sound(network) and agree_on(network, first, second, transfer)
  require defined.is_meeting(meeting, network, first, transfer)
  claim defined.is_kept(network, second, transfer) == defined.keeps(meeting, transfer.promise)

  meetings_agree(meeting, meeting, network, first, second, transfer)
  prove every other: Meeting {
    if defined.is_meeting(other, network, second, transfer) { other == meeting }
  }
}

pub proof fn equal_timetables_keep_the_same(network: Network, first: [Timing], second: [Timing]) {
  require defined.is_sound(network) and first.size == network.lines.size and first == second
  claim every transfer in network.transfers {
    defined.is_kept(network, first, transfer) == defined.is_kept(network, second, transfer)
  }

  prove every transfer in network.transfers {
    defined.is_kept(network, first, transfer) == defined.is_kept(network, second, transfer)
  } by {
    meeting = waits.meeting(network, first, transfer)
    meeting_decides(meeting, network, first, first, transfer)
    meeting_decides(meeting, network, first, second, transfer)
  }
}

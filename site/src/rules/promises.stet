// Whether a timetable keeps the waits that she has promised.
import ./clock { Headway, Pattern }
import ./defined
import ./limits
import ./line { Direction, Line, Timing }
import ./network { Network, Promise, Transfer }
import ./waits { Meeting }

part proofs/promises

// The waits that a promise is judged by, in the order of their arrivals. One that lasts until the
// next arrival doesn't count, since that arrival is matched with the same departure.
pub fn counted_waits(meeting: Meeting) -> List<Int> {
  claim every minutes: Int {
    result.has(minutes) == any arrival in 0..60 {
      defined.counts(meeting, arrival) and defined.wait(meeting, arrival) == minutes
    }
  }

  all_waits = meeting.connections().map(made => Int(made.wait))
  counted = all_waits.filter(wait => wait < meeting.arrivals.headway)

  prove every arrival in 0..60 {
    if defined.counts(meeting, arrival) { counted.has(defined.wait(meeting, arrival)) }
  } by {
    wait_is_listed(meeting, arrival)
  }

  prove every trip, minutes in all_waits {
    if minutes < meeting.arrivals.headway {
      any arrival in 0..60 {
        defined.counts(meeting, arrival) and defined.wait(meeting, arrival) == minutes
      }
    }
  } by {
    listed_wait_counts(meeting, trip)
  }

  counted
}

pub fn keeps(meeting: Meeting, promise: Promise) -> Bool {
  claim result == defined.keeps(meeting, promise)

  counted = counted_waits(meeting)
  prove every arrival in 0..60 {
    if defined.counts(meeting, arrival) { counted.has(defined.wait(meeting, arrival)) }
  }

  counted.all(wait => (promise.least else 0) <= wait <= (promise.longest else 59))
}

// A transfer with no promise has none to break.
pub fn is_kept(network: Network, timetable: [Timing], transfer: Transfer) -> Bool {
  proved require defined.is_sound(network) and timetable.size == network.lines.size
  proved require defined.is_served(network.lines, transfer)
  claim result == defined.is_kept(network, timetable, transfer)

  meeting = waits.meeting(network, timetable, transfer)
  proof meeting_decides(meeting, network, timetable, timetable, transfer)
  keeps(meeting, transfer.promise)
}

pub data Tally { kept: Int, broken: Int }

pub fn Tally.made(self) -> Int { @kept + @broken }

pub fn tally(network: Network, timetable: [Timing]) -> Tally {
  proved require defined.is_sound(network) and timetable.size == network.lines.size
  claim result.kept == network.transfers.count(
    it => it.promise.is_made() and defined.is_kept(network, timetable, it)
  )
  claim result.broken == network.transfers.count(
    it => it.promise.is_made() and not defined.is_kept(network, timetable, it)
  )

  var tally = Tally { kept: 0, broken: 0 }
  for transfer in network.transfers {
    if not transfer.promise.is_made() { continue }
    if is_kept(network, timetable, transfer) { tally.kept += 1 } else { tally.broken += 1 }
  }

  tally
}

// What stops any times from keeping a promise.
pub type Obstacle = frequencies | pins

// It's none for any other promise, even one that the fleet or another promise puts out of reach.
pub fn obstacle(network: Network, transfer: Transfer) -> Obstacle? {
  proved require defined.is_sound(network) and defined.is_served(network.lines, transfer)

  // She's never told to give up on a promise that some timetable keeps.
  claim every timetable: List<Timing> {
    if result == :frequencies or (result == :pins and limits.keeps_limits(network, timetable)) {
      not defined.is_kept(network, timetable, transfer)
    }
  }

  // The pins are only blamed if both lines have one, and two pins that break it aren't overlooked.
  claim if result != :frequencies {
    (result == :pins)
      == (defined.joins_pinned_lines(network.lines, transfer)
        and not defined.is_kept(network, network.lines.map(limits.resting_timing), transfer))
  }

  pins = limits.resting_timetable(network)
  resting = waits.meeting(network, pins, transfer)
  proof meeting_decides(resting, network, pins, pins, transfer)
  prove every timetable: List<Timing> {
    if defined.joins_pinned_lines(network.lines, transfer)
        and limits.keeps_limits(network, timetable) {
      defined.is_kept(network, timetable, transfer) == defined.keeps(resting, transfer.promise)
    }
  } by {
    prove every at, line in network.lines {
      if line.pin is not none { pins[at] == timetable[at] }
    } by {
      prove limits.may_run(network, line, timetable[at])
    }

    meeting_decides(resting, network, pins, timetable, transfer)
  }

  if is_ruled_out(resting.arrivals.headway, resting.departures.headway, transfer.promise) {
    return :frequencies
  }

  if network.joins_pinned_lines(transfer) and not keeps(resting, transfer.promise) {
    :pins
  } else {
    none
  }
}

fn is_ruled_out(feeder: Headway, onward: Headway, promise: Promise) -> Bool {
  claim result == every meeting: Meeting {
    if meeting.arrivals.headway == feeder and meeting.departures.headway == onward {
      not defined.keeps(meeting, promise)
    }
  }

  for gap in 0..onward {
    if keeps(with_gap(feeder, onward, gap), promise) { return false }
  }

  prove every meeting: Meeting {
    if meeting.arrivals.headway == feeder and meeting.departures.headway == onward {
      not defined.keeps(meeting, promise)
    }
  } by {
    gap = (meeting.departures.time - meeting.arrivals.time - meeting.walk).floor_mod(onward)
    if defined.keeps(meeting, promise) {
      only_the_gap_matters(meeting, with_gap(feeder, onward, gap), promise)
    }
  }

  true
}

// A meeting in which one departure is this long after riders reach the platform.
fn with_gap(feeder: Headway, onward: Headway, gap: Int) -> Meeting {
  Meeting {
    arrivals: Pattern { time: 0, headway: feeder },
    walk: 0,
    departures: Pattern { time: gap, headway: onward },
  }
}

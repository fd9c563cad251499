// Whether a timetable keeps the waits that she has promised.
import ./clock { Headway, Pattern }
import ./defined
import ./limits
import ./line { Timing }
import ./network { Network, Promise, Transfer }
import ./waits { Meeting }

// The waits that a promise is judged by, in the order of their arrivals. One that lasts until the
// next arrival doesn't count, since that arrival is matched with the same departure.
pub fn counted_waits(meeting: Meeting) -> List<Int> {
  claim every minutes: Int {
    result.has(minutes) == any arrival: Int {
      defined.counts(meeting, arrival) and defined.wait(meeting, arrival) == minutes
    }
  }

  meeting.connections().map(made => Int(made.wait)).filter(wait => wait < meeting.arrivals.headway)
}

pub fn keeps(meeting: Meeting, promise: Promise) -> Bool {
  claim result == defined.keeps(meeting, promise)

  counted_waits(meeting).all(wait => (promise.least else 0) <= wait <= (promise.longest else 59))
}

// A transfer with no promise has none to break.
pub fn is_kept(network: Network, timetable: [Timing], transfer: Transfer) -> Bool {
  proved require defined.is_sound(network) and timetable.size == network.lines.size
  proved require defined.is_served(network.lines, transfer)
  claim result == defined.is_kept(network, timetable, transfer)

  not transfer.promise.is_made()
    or keeps(waits.meeting(network, timetable, transfer), transfer.promise)
}

pub data Tally { kept: Int, broken: Int }

pub fn Tally.made(self) -> Int { @kept + @broken }

pub fn tally(network: Network, timetable: [Timing]) -> Tally {
  proved require defined.is_sound(network) and timetable.size == network.lines.size
  claim result.kept == network.transfers.count(
    it => it.promise.is_made() and defined.is_kept(network, timetable, it)
  )
  claim result.broken == network.transfers.count(
    it => it.promise.is_made() and not defined.is_kept(network, timetable, it)
  )

  Tally {
    kept: network.transfers.count(it => it.promise.is_made() and is_kept(network, timetable, it)),
    broken: network.transfers.count(
      it => it.promise.is_made() and not is_kept(network, timetable, it)
    ),
  }
}

// What stops any times from keeping a promise.
pub type Obstacle = frequencies | pins

// It's none for any other promise, even one that the fleet or another promise puts out of reach.
pub fn obstacle(network: Network, transfer: Transfer) -> Obstacle? {
  proved require defined.is_sound(network) and defined.is_served(network.lines, transfer)

  // She's never told to give up on a promise that some timetable keeps.
  claim every timetable: List<Timing> {
    if result == :frequencies or (result == :pins and limits.keeps_limits(network, timetable)) {
      not defined.is_kept(network, timetable, transfer)
    }
  }

  // The pins are only blamed if both lines have one, and two pins that break it aren't overlooked.
  claim if result != :frequencies {
    (result == :pins)
      == (defined.joins_pinned_lines(network.lines, transfer)
        and not defined.is_kept(network, network.lines.map(limits.resting_timing), transfer))
  }

  resting = waits.meeting(network, network.lines.map(limits.resting_timing), transfer)
  if is_ruled_out(resting.arrivals.headway, resting.departures.headway, transfer.promise) {
    return :frequencies
  }

  if network.joins_pinned_lines(transfer) and not keeps(resting, transfer.promise) {
    :pins
  } else {
    none
  }
}

fn is_ruled_out(feeder: Headway, onward: Headway, promise: Promise) -> Bool {
  claim result == every meeting: Meeting {
    if meeting.arrivals.headway == feeder and meeting.departures.headway == onward {
      not defined.keeps(meeting, promise)
    }
  }

  for gap in 0..onward {
    if keeps(with_gap(feeder, onward, gap), promise) { return false }
  }

  true
}

// A meeting in which one departure is this long after riders reach the platform.
fn with_gap(feeder: Headway, onward: Headway, gap: Int) -> Meeting {
  Meeting {
    arrivals: Pattern { time: 0, headway: feeder },
    walk: 0,
    departures: Pattern { time: gap, headway: onward },
  }
}

// Whether a timetable keeps the waits that she has promised.
import ./defined
import ./line { Timing }
import ./network { Network, Promise, Transfer }
import ./waits { Meeting }

// The waits that a promise is judged by, in the order of their arrivals. One that lasts until the
// next arrival doesn't count, since that arrival is matched with the same departure.
pub fn counted_waits(meeting: Meeting) -> List<Int> {
  claim every minutes: Int {
    result.has(minutes) == any arrival: Int {
      defined.counts(meeting, arrival) and defined.wait(meeting, arrival) == minutes
    }
  }

  meeting.connections().map(made => Int(made.wait)).filter(wait => wait < meeting.arrivals.headway)
}

pub fn keeps(meeting: Meeting, promise: Promise) -> Bool {
  claim result == defined.keeps(meeting, promise)

  counted_waits(meeting).all(wait => (promise.least else 0) <= wait <= (promise.longest else 59))
}

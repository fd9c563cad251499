// What a timetable costs its riders. Time is counted in seconds here, since the average of an
// hour's waits is always a whole number of them.
import ./clock { Connection, Pattern }
import ./defined
import ./line { Direction, Line, Timing }
import ./network { Network, Service, Transfer, WalkTime }

// Costs are in seconds, and for four riders, so that one of the four can be late.
pub const cost_of_a_minute = 4 * 60

// The two sides of a transfer, under one timetable.
pub data Meeting { arrivals: Pattern, walk: WalkTime, departures: Pattern }

pub fn meeting(network: Network, timetable: [Timing], transfer: Transfer) -> Meeting {
  proved require defined.is_sound(network) and timetable.size == network.lines.size
  proved require defined.is_served(network.lines, transfer)
  claim never panics
  claim defined.is_meeting(result, network, timetable, transfer)

  find_meeting(network, timetable, transfer) else panic("the network doesn't serve this transfer")
}

fn find_meeting(network: Network, timetable: [Timing], transfer: Transfer) -> Meeting? {
  (hub, from, to) = (transfer.hub, transfer.from, transfer.to)
  (feeder, onward) = (try network.position_of(from.line), try network.position_of(to.line))
  Meeting {
    arrivals: try network.lines[feeder].arrivals(timetable[feeder], from.direction, hub),
    walk: network.walk_time(try network.footpath(hub, from, to)),
    departures: try network.lines[onward].departures(timetable[onward], to.direction, hub),
  }
}

pub fn Meeting.connections(self) -> List<Connection> {
  claim result.map(made => made.arrival) == @arrivals.minutes()
  claim every made in result {
    made.walk == @walk and made.wait == defined.wait(self, made.arrival)
  }

  claim result.map(made => Int(made.wait)) == defined.waits(self)

  clock.connections(@arrivals, @walk, @departures)
}

// There are 60 / headway arrivals, so the headway turns their total minutes into average seconds.
pub fn Meeting.average_wait(self) -> Int {
  claim result == defined.average_wait(self)
  claim 0 <= result < 60 * @departures.headway

  @connections().sum(made => made.wait) * @arrivals.headway
}

// How many of the hour's connections fail when the arrivals are this late.
pub fn Meeting.failures(self, delay: Int) -> Int {
  claim result == defined.waits(self).count(wait => wait < delay)

  @connections().count(made => made.fails_with(delay))
}

pub fn Meeting.is_at_risk(self, delay: Int) -> Bool {
  claim result == defined.is_at_risk(self, delay)

  spec waits = defined.waits(self)
  spec first = @arrivals.time.floor_mod(@arrivals.headway)

  // The hour's arrivals are just the minutes on the face at which one happens.
  prove every arrival in 0..60 {
    if @arrivals.happens_at(arrival) {
      waits[arrival / @arrivals.headway] == defined.wait(self, arrival)
    }
  }

  prove every trip, wait in waits {
    arrival = first + trip * @arrivals.headway
    0 <= arrival < 60
      and @arrivals.happens_at(arrival)
      and wait == defined.wait(self, arrival)
      and @departures.happens_at(arrival + @walk + wait)
  }

  @failures(delay) > 0
}

// The seconds that four riders lose between them, if as many are late as the planner expects. One
// who misses the connection loses a whole headway more.
pub fn Meeting.cost(self, network: Network) -> Int {
  spec waits = defined.waits(self)
  spec missed_minutes = waits.count(wait => wait < network.delay) * @departures.headway
  claim result * waits.size
    == 60 * (4 * waits.sum() + network.caution.late_in_four * missed_minutes)

  missed = network.caution.late_in_four * @failures(network.delay)
  4 * @average_wait() + missed * @departures.headway * @arrivals.headway
}

// The rider-minutes in each hour that are spent aboard this line while it's held.
pub fn minutes_held(line: Line, timing: Timing) -> Int {
  claim result == defined.held_aboard(line, timing)

  line.passed_stops().sum(stop => {
    stop.aboard * (timing.out.hold_at(stop.place) + timing.back.hold_at(stop.place))
  })
}

// What the search tries to lower: the rider-seconds lost in four hours to waits, to missed
// connections and to holds.
pub fn cost(network: Network, timetable: [Timing]) -> Int {
  proved require defined.is_sound(network) and timetable.size == network.lines.size

  var total = 0
  for transfer in network.transfers {
    total += transfer.riders * meeting(network, timetable, transfer).cost(network)
  }

  for i, line in network.lines { total += cost_of_a_minute * minutes_held(line, timetable[i]) }
  total
}

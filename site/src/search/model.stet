// The network as the search sees it, with names turned into positions and waits looked up in
// tables, so that each change that it tries is cheap to judge.
//
// A hop is one of a line's legs, driven in one direction. A line's round trip is a ring of hops,
// first those out and then those back. Its timing is the minute at which each hop begins, so a hold
// is just a gap between two hops.
import ../rules/clock { Headway, Pattern }
import ../rules/defined
import ../rules/limits { HoldRange }
import ../rules/line { Direction, Line, Timing, Trip }
import ../rules/network { Network, Service, Transfer }
import ../rules/promises
import ../rules/waits { Meeting }

pub type Times = List<Int>

// The hold is the one before the hop begins. `hold_cost` is what each minute of it costs.
pub data Hop { run: Int, hold_range: HoldRange, hold_cost: Int }

// `cuts` are the hops that can move apart from the one before. `links` are positions in the model,
// and `promised` has those with a promise that some times could keep.
pub data Ring {
  hops: List<Hop>,
  headway: Headway,
  turnaround: Int,
  uses_buses: Bool,
  today: Times,
  cuts: List<Size>,
  links: List<Size> = [],
  promised: List<Size> = [],
}

pub data HopId { ring: Size, hop: Size }

// A transfer from the end of one hop to the start of another. `costs` has what it costs for each
// number of minutes between their two starts, and `misses` how many minutes that is from keeping
// its promise. `weight` is what breaking that counts for, and is 0 if no times could keep it, or
// there's none.
pub data Link { from: HopId, to: HopId, costs: List<Int>, misses: List<Int> = [], weight: Int = 0 }

pub data Model {
  rings: List<Ring>,
  links: List<Link>,
  promised: List<Size>,
  fleet: Int,
  buses_today: Int,
}

pub fn Model.new(network: Network, owed: [Transfer]) -> Model {
  proved require defined.is_sound(network)

  var rings = network.lines.map(line => ring_of(network, line))
  links = network.transfers.map(transfer => link_of(network, rings, transfer, owed.has(transfer)))
  var promised = List<Size>()
  for at, link in links {
    if link.weight > 0 { promised.push(at) }
    for end in [link.from, link.to] {
      rings[end.ring].links.push(at)
      if link.weight > 0 { rings[end.ring].promised.push(at) }
    }
  }

  buses_today = limits.buses_needed(network, limits.todays_timetable(network))
  Model { rings, links, promised, fleet: network.fleet, buses_today }
}

fn ring_of(network: Network, line: Line) -> Ring {
  var hops = List<Hop>(), cuts = List<Size>()
  for direction in Direction.all {
    route = line.route(direction)
    for i, run in line.runs(direction) {
      hold_range = limits.hold_range(network, line.today.trip(direction), route[i].place)

      // A train only moves as a whole, which can't change its holds or its number of trains.
      if line.uses_buses() and (i == 0 or hold_range.has_a_choice()) { cuts.push(hops.size) }
      hops.push(Hop {
        run,
        hold_range,
        hold_cost: if i > 0 { route[i].aboard * waits.cost_of_a_minute } else { 0 },
      })
    }
  }

  Ring {
    hops,
    cuts,
    headway: line.headway,
    turnaround: line.turnaround,
    uses_buses: line.uses_buses(),
    today: times_of(line, line.today),
  }
}

fn link_of(network: Network, rings: [Ring], transfer: Transfer, is_owed: Bool) -> Link {
  proved require defined.is_sound(network) and defined.is_served(network.lines, transfer)

  boarded = hop_from(network, transfer.to, transfer.hub)
  after_arrival = hop_from(network, transfer.from, transfer.hub)
  left = HopId { ..after_arrival, hop: after_arrival.hop - 1 }

  var meeting = waits.meeting(network, limits.todays_timetable(network), transfer)
  meeting.arrivals.time = rings[left.ring].hops[left.hop].run
  costs = List.filled_by(60, gap => {
    meeting.departures.time = gap
    transfer.riders * meeting.cost(network)
  })

  var link = Link { from: left, to: boarded, costs }
  if transfer.promise.is_made() and promises.obstacle(network, transfer) is none {
    keeps = List.filled_by(60, gap => {
      meeting.departures.time = gap
      promises.keeps(meeting, transfer.promise)
    })

    link.misses = List.filled_by(60, gap => minutes_to_nearest(keeps, gap))

    // A promise that's owed outweighs all those that aren't.
    link.weight = if is_owed { network.transfers.size } else { 1 }
  }

  link
}

fn minutes_to_nearest(keeps: [Bool], gap: Int) -> Int {
  for minutes in 0..=30 {
    if keeps[(gap + minutes) % 60] or keeps[(gap + 60 - minutes) % 60] { return minutes }
  }

  panic("some times keep a promise that has no obstacle")
}

// The hop that begins at a place. At the end of the line, it's one past the direction's last.
fn hop_from(network: Network, service: Service, place: Str) -> HopId {
  ring = network.position_of(service.line) else panic("a transfer's line is in the network")
  line = network.lines[ring]
  stop = line.route(service.direction).find_where(stop => stop.place == place)
    else panic("a transfer's line calls at its hub")
  HopId { ring, hop: Int(service.direction) * line.legs.size + stop }
}

pub fn times_of(line: Line, timing: Timing) -> Times {
  Direction.all.flat_map(direction => {
    line.calls(timing, direction)[..line.legs.size].map(call => call.departure)
  })
}

pub fn Ring.timing(self, line: Line, times: Times) -> Timing {
  Timing { out: @trip(line, :out, times), back: @trip(line, :back, times) }
}

fn Ring.trip(self, line: Line, direction: Direction, times: Times) -> Trip {
  first = Int(direction) * line.legs.size
  var trip = Trip { start: times[first].floor_mod(@headway) }
  route = line.route(direction)
  for i in 1..line.legs.size {
    trip.set_hold(route[i].place, @hold_before(first + i, times))
  }

  trip
}

pub fn Ring.starts_a_trip(self, hop: Size) -> Bool { hop == 0 or hop == @hops.size / 2 }

pub fn Ring.hold_before(self, hop: Size, times: Times) -> Int {
  if @starts_a_trip(hop) { 0 } else { times[hop] - times[hop - 1] - @hops[hop - 1].run }
}

// Whether the hold before a hop may be this much longer. A layover may be any length.
pub fn Ring.may_add_to_hold(self, hop: Size, times: Times, minutes: Int) -> Bool {
  @starts_a_trip(hop) or @hops[hop].hold_range.has(@hold_before(hop, times) + minutes)
}

pub fn Ring.buses(self, times: Times) -> Int {
  if not @uses_buses { return 0 }
  (half, last) = (@hops.size / 2, @hops.size - 1)
  turned_out = times[half - 1] + @hops[half - 1].run + @turnaround
  turned_back = times[last] + @hops[last].run + @turnaround

  // At each end, the bus takes a trip this many headways after the one that the times describe.
  (turned_out - times[half]).ceil_div(@headway) + (turned_back - times[0]).ceil_div(@headway)
}

pub fn Ring.hold_cost(self, times: Times) -> Int {
  var cost = 0
  for hop in 1..@hops.size { cost += @hops[hop].hold_cost * @hold_before(hop, times) }
  cost
}

// How many of its starts and holds aren't today's.
pub fn Ring.changes(self, times: Times) -> Int {
  var changes = 0
  for hop, time in times {
    if @starts_a_trip(hop) and (time - @today[hop]) % @headway != 0 { changes += 1 }
    if @hold_before(hop, times) != @hold_before(hop, @today) { changes += 1 }
  }

  changes
}

fn Link.gap(self, times: [Times]) -> Int {
  (times[@to.ring][@to.hop] - times[@from.ring][@from.hop]).floor_mod(60)
}

pub fn Link.cost(self, times: [Times]) -> Int { @costs[@gap(times)] }

// How far it would be from keeping its promise, if the departures were this many minutes later.
pub fn Link.miss(self, times: [Times], later: Int = 0) -> Int {
  @misses[(@gap(times) + later).floor_mod(60)]
}

// The fewest minutes later, or earlier if it's negative, that the departures could be to keep it.
pub fn Link.remedy(self, times: [Times]) -> Int {
  miss = @miss(times)
  if @miss(times, later: miss) == 0 { miss } else { -miss }
}

// Its weight if its promise is broken, and otherwise 0.
pub fn Link.breach(self, times: [Times]) -> Int {
  if @weight == 0 or @miss(times) == 0 { 0 } else { @weight }
}

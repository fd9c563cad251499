import ./helpers
import ./line { Hold, Turnaround }
import ./sample { sample_network }

// These are positions among the sample's lines.
const train = 0
const line_4 = 1
const line_31 = 5

fn with_holds(plan: Plan, at: Int, place: Str, minutes: Int) -> List<Timing> {
  var timetable = plan.timetable()
  timetable[at].out.set_hold(place, minutes)
  timetable
}

fn with_shift(plan: Plan, at: Int, minutes: Int) -> List<Timing> {
  var timetable = plan.timetable()
  timetable[at] = plan.network.lines[at].shifted(timetable[at], minutes)
  timetable
}

test "the sample needs its whole fleet, not counting the trains" {
  network = sample_network()
  expect network.lines.map(line => line.vehicles(line.today)) == [4, 7, 4, 4, 3, 2, 2]
  expect limits.buses_needed(network, limits.todays_timetable(network)) == 22
  expect network.fleet == 22
}

test "a hold is refused when it's too long, on a train, or needs a bus that isn't there" {
  var plan = Plan(Network { ..sample_network(), fleet: 99 })
  expect not plan.propose(with_holds(plan, line_4, "Market Square", 4))
  expect not plan.propose(with_holds(plan, train, "Northgate", 1))
  expect plan.proposal is none
  expect plan.propose(with_holds(plan, line_4, "Market Square", 3))

  plan = Plan(sample_network())
  var timetable = plan.timetable()
  timetable[line_31].back.start = 11
  expect not plan.propose(timetable)
}

test "pinning a line puts it back, and leaves the rest of the proposal" {
  var plan = Plan(sample_network())
  expect plan.propose(with_shift(plan, train, 3))
  expect plan.propose(with_shift(plan, line_4, 2))

  var network = plan.network
  network.lines[train].pin = network.lines[train].today
  plan.revise(network)
  expect plan.timetable()[train].out.start == 4 and plan.timetable()[line_4].out.start == 5
  expect not plan.propose(with_shift(plan, train, 3))
}

test "a proposal follows its lines when one is removed, and goes when the fleet can't run it" {
  var plan = Plan(sample_network())
  expect plan.propose(with_shift(plan, line_4, 2))

  var network = plan.network
  network.remove_line(1)
  plan.revise(network)
  expect plan.timetable()[0].out.start == 5

  plan.revise(Network { ..plan.network, fleet: 20 })
  expect plan.proposal is none
}

test "a search starts lean if today doesn't fit the fleet, and not at all if nothing does" {
  start = Plan(Network { ..sample_network(), fleet: 20 }).starting_point() else panic("20 will do")
  expect limits.buses_needed(sample_network(), start) == 20
  expect Plan(Network { ..sample_network(), fleet: 19 }).starting_point() is none
}

test "a search's answer is taken only if it's both better and allowed" {
  var plan = Plan(helpers.crossing())
  expect not plan.improve(plan.timetable(), [])
  expect not plan.improve(with_holds(plan, 1, "Cross", 4), [])
  expect plan.proposal is none
  expect plan.improve(with_holds(plan, 1, "Cross", 3), [])
  expect not plan.improve(limits.todays_timetable(plan.network), [])
}

test "a line that the proposal left alone follows a correction to today's times" {
  var plan = Plan(sample_network())
  expect plan.propose(with_shift(plan, train, 3))

  var network = plan.network
  network.lines[line_4].today.out.start = 4
  plan.revise(network)
  expect plan.timetable()[line_4].out.start == 4 and plan.timetable()[train].out.start == 7
}

test "a line keeps its proposed times when its running times are corrected" {
  var plan = Plan(Network { ..sample_network(), fleet: 99 })
  expect plan.propose(with_shift(plan, line_4, 2))
  proposal = plan.proposal

  var network = plan.network
  network.lines[line_4].legs[0].out += 1
  plan.revise(network)
  expect plan.proposal == proposal
}

test "the least fleet counts the holds away from hubs, both ways" (
  out: Hold,
  back: Hold,
  turnaround: Turnaround,
) {
  var network = Network { ..helpers.town(), fleet: 0 }
  edit bus = network.lines[0]
  bus.turnaround = turnaround
  bus.today.out.set_hold("Depot", out)
  bus.today.back.set_hold("Depot", back)

  // It drives for 24 minutes each way, and leaves every 30.
  fewest = (48 + out + back + 2 * turnaround).ceil_div(30)
  expect limits.buses_needed(network, limits.leanest_timetable(network)) == fewest
  expect Plan(Network { ..network, fleet: fewest }).starting_point() is not none
  expect Plan(Network { ..network, fleet: fewest - 1 }).starting_point() is none
}

test "a search's answer may cost more only by keeping more promises, and keeps those it owes" {
  var plan = Plan(helpers.with_train_q(helpers.town_promising(5, 8), 10, helpers.promised(2, 14)))
  owed = plan.owed_promises()
  expect owed.map(transfer => transfer.id) == [2]

  // Leaving at :24 keeps the promise to R instead, and costs less.
  expect not plan.improve(with_shift(plan, 0, -6), owed)
  expect plan.improve(with_shift(plan, 0, -6), [])

  // Leaving at :27 costs less still, but keeps neither.
  expect not plan.improve(with_shift(plan, 0, 3), [])
  expect plan.propose(with_shift(plan, 0, 3))
  expect plan.improve(with_shift(plan, 0, 15), [])
}

import ./helpers { crossing, half_hourly }
import ./line_draft { LineDraft }

// The bus is held at the Cross for 2 minutes on its way out, and comes back 4 minutes earlier.
fn tuned() -> Plan {
  var plan = Plan(crossing())
  var timetable = plan.timetable()
  timetable[1].out.set_hold("Cross", 2)
  timetable[1].back.start = 14
  expect plan.propose(timetable)
  plan
}

test "each transfer is compared with today, the busiest first" {
  [to_bus, to_train] = outcomes(tuned()) else panic("there are two transfers")
  expect to_bus.today.connections().map(made => made.wait) == [14, 14]
  expect to_bus.proposed.connections().map(made => made.wait) == [1, 1]
  expect to_bus.change() == -13 * 60 and to_bus.verdict() == :gains

  expect to_train.today.connections().map(made => made.wait) == [0, 15, 0, 15]
  expect to_train.proposed.connections().map(made => made.wait) == [4, 19, 4, 19]
  expect to_train.change() == 4 * 60 and to_train.verdict() == :loses
  expect outcomes(Plan(crossing())).all(outcome => outcome.verdict() == :same)
}

test "the totals weigh each transfer by its riders" {
  today = totals(outcomes(tuned()), :today, 2)
  expect today.rider_minutes() == 60 * 14 + 150 and today.average_wait() == 12.375
  expect totals(outcomes(tuned()), :proposed, 2).rider_minutes() == 60 + 230
  expect minutes_held(crossing(), tuned().timetable()) == 20
  expect totals([], :today, 2).average_wait() is none
}

test "a transfer is fragile once the delay is longer than its shortest wait" {
  fragile = [1, 2, 4, 5].map(delay => totals(outcomes(tuned()), :proposed, delay).fragile)
  expect fragile == [0, 1, 1, 2]
}

test "the cost adds missed connections and holds to the waits" {
  timetable = tuned().timetable()
  expect waits.cost(Network { ..crossing(), caution: :punctual }, timetable) == (290 + 20) * 240

  // A quarter of the 60 riders from the train miss their bus, and lose 15 minutes.
  expect waits.cost(crossing(), timetable) == (290 + 20 + 15 * 15) * 240
}

// Bus 2 makes hubs of the Mill and the Park, and bus 1's hold has been moved from one to the other.
fn with_a_hold_moved() -> Plan {
  var bus = half_hourly(1, "1", ["Quay", "Mill", "Park", "Zoo"], [5, 5, 5])
  bus.today.out.set_hold("Mill", 2)
  var plan = Plan(Network { lines: [bus, half_hourly(2, "2", ["Mill", "Park"], [5])], fleet: 9 })
  var timetable = plan.timetable()
  timetable[0].out.set_hold("Mill", 0)
  timetable[0].out.set_hold("Park", 2)
  expect plan.propose(timetable)
  plan
}

fn retimed_by(change: fn(edit Network)) -> List<Text> {
  before = with_a_hold_moved()
  var after = copy before, network = before.network
  change(edit network)
  after.revise(network)
  retimed_lines(before, after)
}

test "a line is named when its holds go back to today's, even if they add up to the same" {
  expect retimed_by(it => it.remove_line(2)) == ["1"]
}

fn retimed_by_form(change: fn(edit LineDraft)) -> List<Text> {
  retimed_by(network => {
    var draft = LineDraft.of(network.lines[0])
    change(edit draft)
    network.put_line(draft.line(network))
  })
}

test "a renamed stop is still the same stop, when it comes to naming the line" {
  expect retimed_by_form(it => (it.stops[1].place, it.stops[2].place) = ("Weir", "Lawn")) == ["1"]
  expect retimed_by_form(it => it.stops[0].place = "Pier").is_empty()
}

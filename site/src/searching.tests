import test_tabs { BrowserTab, css, open_tab, wait }
import ./helpers {
  average_wait, choose, enter, figures, open_file, open_with, promise, promise_notes, promises_kept,
  search, start_over, starts,
}
import ./rules/document
import ./rules/helpers as small
import ./rules/line { Direction, Kind, Line, Stop, Timing }
import ./rules/network { Network, Transfer }
import ./rules/sample
import ./rules/waits

with test_tabs

test "a search shortens the waits with the same buses, and today is still there to see" {
  tab = open_tab("/")
  expect tab.is_disabled("Proposed")
  today = tab.texts(css(".story dd"))

  tab.click("Find better times")
  wait(5s)
  expect tab.texts(css(".summary .was"))[0] == "14.4" and average_wait(tab) < 5.0
  expect figures(tab).last()?.to_int() is some(buses) and buses <= 22
  expect tab.texts(css(".story dd")) != today

  tab.click("Today")
  expect tab.texts(css(".story dd")) == today
}

test "a running search switches the clocks back to its proposal" {
  tab = open_tab("/")
  tab.click("Find better times")
  wait(15ms)
  tab.click("Today")
  wait(30ms)
  expect tab.is_visible("Stop searching") and tab.attribute("Proposed", "aria-pressed") == "true"
}

test "a search that's stopped keeps what it had found" {
  tab = open_tab("/")
  tab.click("Find better times")
  wait(30ms)
  tab.click("Stop searching")
  wait(30ms)
  expect tab.is_visible("Search again") and average_wait(tab) < 14.4
  tab.click("Undo")
  expect tab.is_disabled("Proposed") and tab.is_disabled("Undo")
}

// A browser slows a hidden tab's timers, so next to no time passes here once the tab is hidden.
test "a search waits for no timer once its tab is hidden, whenever that is" {
  set_time_limit(180s)
  tab = open_tab("/")
  tab.click("Find better times")
  wait(each(0ms, 5ms, 30ms))
  expect tab.is_visible("Stop searching")
  tab.hide()
  wait(1ms)
  expect tab.is_visible("Search again") and average_wait(tab) < 5.0
  expect document.read(tab.stored(:unsent, "plan") else "").proposal is not none
}

test "undo in the middle of a search just stops it" {
  tab = open_tab("/")
  tab.click("Pin 4")
  tab.click("Find better times")
  wait(30ms)
  tab.click("Undo")
  wait(5s)
  expect tab.is_disabled("Proposed") and tab.attribute("Pin 4", "aria-pressed") == "true"
  expect tab.is_disabled("Redo")
}

test "a search proposes times that fit the fleet, even if no rider gains by them" {
  var network = small.crossing()
  network.fleet = 2
  for edit transfer in network.transfers { transfer.riders = 0 }
  tab = open_with(network)
  search(tab)
  expect tab.texts(css(".summary .was")).last() == "3" and figures(tab).last() == "2"
}

test "lines that meet no other keep their times, and aren't given spare buses" {
  var network = Network { ..small.crossing(), fleet: 99 }
  var bus = copy network.lines[1]
  bus.today.back.start = 9
  for id in 3..=5 {
    stops = bus.stops.map(stop => Stop { place: "{stop.place} {id}", platform: "" })
    network.lines.push(Line { ..bus, id, name: "X{id}", stops })
  }

  tab = open_with(network)
  search(tab)
  expect starts(tab)[4..] == [":10", ":09", ":10", ":09", ":10", ":09"]
  expect tab.texts(css(".summary .was")).last() == "9" and figures(tab).last() == "9"
}

// Each way to put back all of a line's changes, one direction's, one start or one hold. The
// search only moves a train as a whole.
fn put_back(line: Line, timing: Timing) -> List<Timing> {
  var ways: List<Timing> = [line.today]
  if line.kind == :train { return ways.filter(way => way != timing) }
  for direction in Direction.all {
    today = line.today.trip(direction)
    var whole = copy timing, start = copy timing
    whole.trip(direction) = today
    start.trip(direction).start = today.start
    ways += [whole, start]
    for stop in line.passed_stops() {
      var hold = copy timing
      hold.trip(direction).set_hold(stop.place, today.hold_at(stop.place))
      ways.push(hold)
    }
  }

  ways.filter(way => way != timing)
}

test "every change that a search proposes is needed, even if it's stopped early" {
  set_time_limit(180s)
  seed = each(0..12)

  // With few transfers, spare buses and nobody aboard, many timetables cost the same.
  var network = small.random_network(seed, 5)
  network.transfers.truncate(3)
  network.fleet += 5
  for edit line in network.lines {
    for edit stop in line.stops { stop.aboard = 0 }
  }

  tab = open_with(network)
  tab.click("Find better times")
  if seed % 2 == 0 { tab.click("Stop searching") }
  wait(10s)
  choose(tab, "Download the plan")
  proposal = document.read(tab.downloads()[0].text()).plan().timetable()

  buses = max(limits.buses_needed(network, proposal), network.fleet - 5)
  for at, line in network.lines {
    for timing in put_back(line, proposal[at]) {
      var plainer = copy proposal
      plainer[at] = timing
      expect not limits.is_allowed(network, plainer)
        or waits.cost(network, plainer) > waits.cost(network, proposal)
        or limits.buses_needed(network, plainer) > buses
    }
  }
}

test "when the page tells her to search for times that fit the fleet, she can" {
  var network = Network { ..small.crossing(), fleet: 2 }
  network.transfers.truncate(each(0..=2))
  tab = open_with(network)
  expect tab.has_text(css(".advice"), "search for times that fit it")
  expect tab.is_enabled("Find better times")
  search(tab)
  expect figures(tab).last() == "2"
}

test "a search keeps a hold that isn't at a hub, and moves the start instead" {
  var network = small.town()
  network.lines[0].kind = each(Kind.bus, :school)
  tab = open_with(network)
  expect tab.texts(css(".minutes")) == ["29 min"]
  search(tab)
  expect tab.texts(css(".minutes b")) == ["2 min"] and figures(tab).last() == "3"

  tab.click("Timetable")
  expect tab.texts(css("tbody td"))[..24] == [
    "1 to Central", "West", ":00 :30", ":27 :57", "3 earlier", "",
    "1 to Central", "Depot", ":14 :44", ":11 :41", "3 earlier", "Held 4 min",
    "1 to Central", "Central", ":28 :58", ":25 :55", "3 earlier", "Ends, 10 min layover",
    "1 to West", "Central", ":05 :35", ":05 :35", "", "",
  ]
}

test "a hold that isn't at a hub counts toward the least fleet" {
  tab = open_with(Network { ..small.town(), fleet: 2 })
  search(tab)
  expect tab.is_disabled("Proposed")
  expect tab.has_text(css(".toasts"), "the lines need at least 3 buses.")
}

// When Town's bus leaves West and Central, and then each transfer's wait.
fn starts_and_waits(tab: BrowserTab) -> List<Text> {
  starts(tab)[..2] + tab.texts(css(".minutes b"))
}

test "a search keeps a promise that's broken today, and both outlast a reload and a download" {
  tab = open_with(small.town())
  promise(tab, "5", "8")
  expect promise_notes(tab) == ["Promised 5 to 8 min: broken", "The wait that counts is 29 min."]
  search(tab)
  if each(true, false) {
    tab.reload()
  } else {
    choose(tab, "Download the plan")
    start_over(tab, "Start a new network")
    open_file(tab, tab.downloads()[0].text())
  }

  expect starts_and_waits(tab) == [":24", ":05", "5 min"]
  expect promises_kept(tab) == ["0", "1", "of 1"]
  expect promise_notes(tab) == ["Promised 5 to 8 min: kept"]
}

test "a search keeps a promise that only just suits the frequencies" {
  var network = Network { ..small.town_promising(2, 12), fleet: 7 }
  network.lines[0].headway = 20
  tab = open_with(network)
  search(tab)
  tab.click("Transfers")
  expect promise_notes(tab) == ["Promised 2 to 12 min: kept"]
  expect tab.texts(css(".wait-chip")).sorted() == ["12", "2", "22"]
}

test "a promise to no riders leaves the proposal alone, and the next search keeps it at a cost" {
  tab = open_with(small.with_train_q(small.town(), 0))
  search(tab)
  tab.click(css(".transfer", showing: "South"))
  promise(tab, "2", "5")
  expect starts_and_waits(tab) == [":27", ":05", "2 min", "17 min"]
  expect promise_notes(tab) == ["Promised 2 to 5 min: broken", "The wait that counts is 17 min."]

  search(tab)
  expect starts_and_waits(tab) == [":12", ":05", "17 min", "2 min"]
}

test "a search doesn't trade a kept promise for one that would cost riders less" {
  tab = open_with(small.with_train_q(small.town_promising(5, 8), 10, small.promised(2, 14)))
  search(tab)
  expect starts_and_waits(tab) == [":12", ":05", "17 min", "2 min"]
  expect promise_notes(tab) == [
    "Promised 5 to 8 min: broken",
    "The wait that counts is 17 min.",
    "Promised 2 to 14 min: kept",
  ]
}

test "a search owes nothing to times that don't fit the fleet" {
  // Today needs four buses, and it and the leanest timetable both keep the promise to Q.
  var network = small.with_train_q(small.town_promising(5, 8), 10, small.promised(2, 14))
  network.lines[0].today.back.start = 2
  tab = open_with(network)
  search(tab)
  expect tab.texts(css(".minutes b")) == ["5 min", "20 min"] and figures(tab)[5] == "3"
}

test "the fleet comes before a promise" {
  var network = small.town_promising(5, 5)
  (from, to) = (small.going(2, :back), small.going(1, :back))
  network.put_transfer(Transfer {
    id: 2,
    hub: "Central",
    from,
    to,
    riders: 20,
    promise: small.promised(3, 3),
  })

  tab = open_with(network)
  search(tab)
  expect starts_and_waits(tab) == [":27", ":26", "2 min", "3 min"]
    and figures(tab)[5..] == ["3", "1"]

  enter(tab, "Buses in the fleet", "4")
  search(tab)
  expect starts_and_waits(tab) == [":24", ":26", "5 min", "3 min"]
    and figures(tab)[5..] == ["4", "2"]
}

test "pins come before a promise, and the page says that no times can keep it" {
  tab = open_with(small.town())
  promise(tab, "2", "")
  expect promise_notes(tab) == ["Promised at least 2 min: kept"]
  promise(tab, "5", "8")
  tab.click("Pin 1")
  search(tab)
  expect starts_and_waits(tab) == [":00", ":05", "29 min"] and tab.is_disabled("Proposed")
  expect promise_notes(tab) == [
    "Promised 5 to 8 min: broken",
    "The wait that counts is 29 min.",
    "No times can keep it while both lines are pinned.",
  ]
}

test "on the sample, a promise saves the margin from bus 4 to the train, even if it's stopped early" {
  set_time_limit(120s)
  var network = sample.sample_network()
  for edit line in network.lines {
    if line.kind != :bus { line.pin = line.today }
  }

  network.transfers[3].promise = small.promised(2, none)
  tab = open_with(network)
  tab.click("Find better times")
  for _ in 0..8 {
    wait(10ms)
    expect promise_notes(tab) == ["Promised at least 2 min: kept"]
  }

  if each(true, false) { tab.click("Stop searching") }
  wait(10s)
  expect promises_kept(tab) == ["1", "1", "of 1"] and average_wait(tab) < 8.0
}

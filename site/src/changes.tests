import csv
import test_tabs { BrowserTab, css, open_tab, wait }
import ./helpers {
  choose, enter, figures, holds, open_with, open_with_bus_at, promise, promise_notes, search,
  starts, stepped_holds,
}
import ./rules/helpers as small
import ./rules/line { Kind, Timing, Trip }
import ./rules/network { Network }
import ./rules/sample

with test_tabs

test "pinning the trains and school services puts them back, and the search goes round them" {
  tab = open_tab("/")
  today = starts(tab)
  search(tab)
  expect tab.has_text(css(".advice"), "This proposal moves")

  tab.click("Pin trains and school services, and search again")
  wait(10s)
  expect starts(tab)[..2] == [":04", ":20"] and starts(tab)[12..] == [":07", ":14"]
  expect starts(tab) != today
  expect tab.attribute("Pin S1", "aria-pressed") == "true"
  expect tab.attribute("Pin 4", "aria-pressed") == "false"
  expect tab.has_text(css(".advice"), "keeps every frequency")

  tab.click(css(".transfer", showing: "34 riders"))
  expect tab.has_text(css(`[aria-label="Northgate"] .moral`), "wait 28 min. Both lines are pinned.")
}

test "with every line pinned, the search says that it found nothing" {
  tab = open_with(small.crossing())
  tab.click("Pin T")
  tab.click("Pin B")
  tab.click("Find better times")
  expect tab.is_visible("The search found nothing better than today's timetable.")
  expect tab.is_disabled("Proposed")
}

test "a smaller fleet takes away a proposal that it can't run, and the next one fits" {
  set_time_limit(120s)
  tab = open_tab("/")
  search(tab)
  enter(tab, "Buses in the fleet", "19")
  expect tab.is_disabled("Proposed")
  expect tab.is_visible("The proposal no longer fits the fleet, so search again.")
  expect tab.has_text(css(".advice"), "needs 22 buses, but the fleet is 19.")

  tab.click("Find better times")
  expect tab.has_text(css(".toasts"), "the lines need at least 20 buses.")
  enter(tab, "Buses in the fleet", "20")
  search(tab)
  expect figures(tab).last() == "20"
}

test "a pin in the middle of a search ends it, and holds" {
  tab = open_tab("/")
  tab.click("Find better times")
  wait(50ms)
  tab.click("Pin 4")
  at_the_pin = starts(tab)
  wait(10s)
  expect starts(tab) == at_the_pin and starts(tab)[2..4] == [":03", ":07"]
}

test "a limit that's out of range is turned down" {
  tab = open_with(small.crossing())
  enter(tab, "Buses in the fleet", "-1")
  enter(tab, "Small delay, min", "6")
  tab.reload()
  expect (tab.value("Buses in the fleet"), tab.value("Small delay, min")) == ("3", "2")
}

test "discarding the proposal goes back to today" {
  tab = open_with(small.crossing())
  search(tab)
  choose(tab, "Discard the proposal")
  expect starts(tab) == [":18", ":04", ":10", ":03"] and tab.is_disabled("Proposed")
  expect tab.is_visible("Discarded the proposal.")
}

test "discarding names a line that's still pinned at other times, and a search puts it there" {
  tab = open_with(small.town())
  for press in ["Tune 1", "Later whole line", "Pin at these times"] { tab.click(press) }
  choose(tab, "Discard the proposal")
  expect starts(tab)[..2] == [":00", ":05"]
  expect tab.is_visible(
    "Discarded the proposal. 1 is still pinned at other times, and the next search or step puts it there."
  )

  search(tab)
  expect starts(tab)[..2] == [":01", ":06"]
}

test "discarding names each such line, even if only a hold differs, and a step puts them there" {
  var network = Network { ..small.crossing(), fleet: 9 }
  network.put_line(small.half_hourly(3, "C", ["East", "Pier"], [5]))
  tab = open_with(network)
  for press in ["Tune T", "Later whole line", "Pin at these times"] { tab.click(press) }
  for press in ["Tune B", "Longer hold out at Cross", "Pin at these times"] { tab.click(press) }
  choose(tab, "Discard the proposal")
  expect not tab.is_visible("held 1 min")
  expect tab.is_visible(
    "Discarded the proposal. T and B are still pinned at other times, and the next search or step puts them there."
  )

  for press in ["Tune C", "Later whole line"] { tab.click(press) }
  expect starts(tab)[..2] == [":19", ":05"] and tab.is_visible("held 1 min")
}

test "the offer to take something back goes when there's a later change" {
  tab = open_with(small.crossing())
  expect tab.is_visible("Take it back")
  tab.click("Pin B")
  wait(500ms)
  expect not tab.is_visible("Take it back")
}

test "work goes on when the browser has no room to save it" {
  tab = open_with(small.crossing())
  tab.set_storage_full(true)
  for pin in ["Pin B", "Pin T"] { tab.click(pin) }
  expect tab.count(css(".pin[aria-pressed=true]")) == 2
  expect tab.has_text(css("#notices"), "save")
}

test "a shorter limit on holds cuts a hold that's over it, and stops another" {
  tab = open_with(small.crossing())
  tab.click("Tune B")
  for _ in 0..2 { tab.click("Longer hold out at Cross") }
  enter(tab, "Longest hold, min", "1")
  expect stepped_holds(tab) == ["1 min", "0 min"]

  for _ in 0..2 { tab.click("Longer hold out at Cross") }
  expect stepped_holds(tab) == ["1 min", "0 min"]
}

test "pinning the trains and school services leaves a pin of hers where she put it" {
  set_time_limit(120s)
  tab = open_tab("/")
  tab.click("Tune S1")
  tab.click("Later whole line")
  tab.click("Pin at these times")
  tab.click("Tune 90")
  tab.click("Later whole line")
  expect tab.has_text(css(".advice"), "This proposal moves 90, whose")

  tab.click("Pin trains and school services, and search again")
  wait(10s)
  expect starts(tab)[..2] == [":05", ":21"] and starts(tab)[12..] == [":07", ":14"]
}

test "a shorter limit on holds leaves the starts that she tuned, and says what it changed" {
  tab = open_with(small.crossing())
  tab.click("Tune B")
  for _ in 0..3 { tab.click("Later whole line") }
  for _ in 0..2 { tab.click("Longer hold out at Cross") }
  enter(tab, "Longest hold, min", "1")
  expect starts(tab)[2..] == [":13", ":06"]
  expect tab.is_visible("That changes the proposed times of B.")
}

test "a train that's pinned at other times gets a hold that she enters for it" {
  tab = open_with(small.crossing())
  tab.click("Tune T")
  tab.click("Later whole line")
  tab.click("Pin at these times")
  tab.click("Edit line")
  tab.type("Hold back at stop 2", "2")
  tab.click("Save line")

  // It leaves South at :05, takes 8 minutes to the Cross, and stands there for 2.
  tab.click(css(".transfer", showing: "20 riders"))
  expect tab.texts(css(".story dd"))[1] == ":15 :45"
}

test "a removed transfer can be taken back while a search runs" {
  set_time_limit(120s)
  var network = sample.sample_network()
  network.transfers[0].riders = 0
  tab = open_with(network)
  search(tab)
  tab.click(css(`[aria-label="Central Station"] li:last-child .transfer`))
  tab.click("Edit this transfer at Central Station")
  tab.click("Remove transfer")
  tab.click("Search again")
  tab.click("Take it back")
  wait(10s)
  expect tab.count(css(".transfer")) == 18
}

test "taking a change back shows just what was there before it, with or without a search" {
  set_time_limit(180s)
  tab = open_tab("/")
  tab.click("Find better times")
  wait(each(15ms, 10s))

  (opener, press) =
    each(("More", "Discard the proposal"), ("Edit this transfer at Northgate", "Remove transfer"))
  tab.click(opener)
  before = starts(tab) + figures(tab)
  tab.click(press)
  tab.click("Take it back")
  wait(10s)
  expect starts(tab) + figures(tab) == before
}

// Bus 2 makes the Depot a hub, so a search may drop bus 1's hold there.
fn town_searched_with_bus_2() -> BrowserTab {
  tab = open_with(small.town_with_bus_2())
  search(tab)
  tab.click("Tune 1")
  tab
}

fn remove_bus_2(tab: BrowserTab) {
  for press in ["Tune 2", "Edit line", "Remove line", "Tune 1"] { tab.click(press) }
}

// The open line's start and first hold on its way out, and then each transfer's wait.
fn start_hold_and_wait(tab: BrowserTab) -> List<Text> {
  tab.texts(css(".stepper output"))[1..3] + tab.texts(css(".minutes b"))
}

test "a hold that was cut at a hub comes back when the hub goes, and the start stays" {
  tab = town_searched_with_bus_2()
  expect start_hold_and_wait(tab) == [":01", "0 min", "2 min"]
  remove_bus_2(tab)
  expect start_hold_and_wait(tab) == [":01", "4 min", "28 min"]
  expect tab.is_visible("Removed line 2. That changes the proposed times of 1.")
}

test "a pinned line keeps its holds when the hub goes, until it's unpinned" {
  tab = town_searched_with_bus_2()
  tab.click("Pin at these times")
  remove_bus_2(tab)
  expect start_hold_and_wait(tab) == [":01", "0 min", "2 min"] and tab.is_visible("Removed line 2.")

  tab.click("Pin 1")
  expect start_hold_and_wait(tab) == [":01", "4 min", "28 min"]
  expect tab.is_visible("That changes the proposed times of 1.")
}

test "the proposal goes if the fleet can't run a hold that comes back" {
  tab = town_searched_with_bus_2()
  for _ in 0..5 { tab.click("Earlier start back") }
  enter(tab, "Buses in the fleet", "3")
  expect figures(tab).last() == "3" and tab.is_enabled("Proposed")

  for press in ["Tune 2", "Edit line"] { tab.click(press) }
  tab.type("Stop 1", "Garage")
  tab.click("Save line")
  expect tab.is_visible("The proposal no longer fits the fleet, so search again.")
}

const broken = "That breaks the promise for 1 from West → R to East at Central."

test "a longer walk breaks a promise, which is named, and the next search keeps it again" {
  tab = open_with(small.town_promising(5, 8))
  search(tab)
  tab.click("Edit this transfer at Central")
  tab.type("Walk, min", "4")
  tab.click("Save transfer")
  expect starts(tab)[0] == ":24" and tab.is_visible(broken)
  expect promise_notes(tab) == ["Promised 5 to 8 min: broken", "The wait that counts is 4 min."]

  search(tab)
  expect starts(tab)[0] == ":23" and tab.texts(css(".minutes b")) == ["5 min"]
}

test "a pin, a discard or a line's edit goes ahead, and names just the promise that it breaks" {
  // Of these, the promise to Q is broken all along.
  tab = open_with_bus_at(
    24,
    small.with_train_q(small.town_promising(5, 8), 0, small.promised(0, 0)),
  )
  match each("pin", "discard", "line") {
    "pin" => {
      tab.click("Pin 1")
      expect tab.is_visible(broken)
    }
    "discard" => {
      choose(tab, "Discard the proposal")
      expect tab.is_visible("Discarded the proposal. {broken}")
    }
    else => {
      for press in ["Tune 1", "Edit line"] { tab.click(press) }
      tab.type("Minutes out from stop 1", "11")
      tab.click("Save line")
      expect tab.is_visible(broken)
    }
  }

  expect promise_notes(tab)[0] == "Promised 5 to 8 min: broken"
  tab.click("Take it back")
  expect promise_notes(tab)[0] == "Promised 5 to 8 min: kept"
}

test "with no proposal, an edit names each promise that it breaks at today's times" {
  tab = open_with(small.with_train_q(small.town_promising(29, 29), 0, small.promised(14, 14)))
  tab.click("Edit this transfer at Central")
  tab.type("Walk, min", "4")
  tab.click("Save transfer")
  expect tab.is_visible(
    "That breaks the promises for 1 from West → R to East at Central and 1 from West → Q to South at Central."
  )
}

test "a new promise that's broken costs nothing, and isn't said to have been kept" {
  tab = open_with_bus_at(24, small.town())
  promise(tab, "30", "")
  expect starts(tab)[0] == ":24" and not tab.is_visible(broken)
  promise(tab, "5", "")
  promise(tab, "6", "")
  expect starts(tab)[0] == ":24" and tab.is_visible(broken)
}

test "pinning the trains and school services names a promise that it breaks" {
  var network = small.town_promising(5, 8)
  network.lines[0].kind = :school
  tab = open_with_bus_at(24, network)
  tab.click("Pin trains and school services, and search again")
  expect tab.is_visible("{broken} The search will try to mend that.")
}

const lasting_pin = "R is still pinned at other times, and the next search or step puts it there."

// Today needs four buses, and the proposal three. R is pinned a minute later than it runs today.
fn town_with_a_bus_saved() -> BrowserTab {
  var network = small.town()
  network.lines[0].kind = :school
  network.lines[0].today.back.start = 2
  network.lines[1].pin = network.lines[1].shifted(network.lines[1].today, 1)
  tab = open_with(network)
  for press in ["Tune 1", "Earlier start out"] { tab.click(press) }
  tab
}

test "a proposal that's lost for want of buses names the lines still pinned at other times" {
  tab = town_with_a_bus_saved()
  promise(tab, "1", "1")
  enter(tab, "Buses in the fleet", "2")
  expect tab.is_visible(
    "The proposal no longer fits the fleet, so search again. {lasting_pin} {broken}"
  )
}

test "so does one that's lost by pinning the trains and school services" {
  tab = town_with_a_bus_saved()
  tab.click("Pin trains and school services, and search again")
  expect tab.is_visible("The proposal no longer fits the fleet. {lasting_pin}")
}

const back_to_today = "Back to today's times"

// A search has moved bus 1, a step has moved bus 2, and then 1 has been put back.
fn town_with_1_put_back() -> BrowserTab {
  tab = open_with(small.town_with_bus_2())
  search(tab)
  for press in ["Tune 2", "Later whole line", "Tune 1"] { tab.click(press) }
  expect starts(tab) == [":01", ":05", ":01", ":16", ":00", ":00"]
  expect stepped_holds(tab) == ["0 min", "0 min"] and tab.texts(css(".minutes b")) == ["2 min"]
  tab.click(back_to_today)
  tab
}

test "a line that's put back has today's starts and holds, and the page says what that cost" {
  tab = town_with_1_put_back()
  expect starts(tab) == [":00", ":05", ":01", ":16", ":00", ":00"]
  expect stepped_holds(tab) == ["4 min", "0 min"] and figures(tab)[1] == "1,740"
  expect tab.is_visible(
    "Put 1 back to today's times. Rider-minutes of waiting go from 120 to 1,740."
  )
}

test "putting a line back is saved, and is one step to undo and redo" {
  tab = town_with_1_put_back()
  tab.click(each("Undo", "Take it back"))
  expect starts(tab) == [":01", ":05", ":01", ":16", ":00", ":00"]
  expect stepped_holds(tab) == ["0 min", "0 min"]

  tab.click("Redo")
  expect starts(tab) == [":00", ":05", ":01", ":16", ":00", ":00"]
  tab.reload()
  tab.click("Tune 1")
  expect starts(tab) == [":00", ":05", ":01", ":16", ":00", ":00"]
  expect stepped_holds(tab) == ["4 min", "0 min"]
}

test "once the last line that had moved is put back, there's no proposal" {
  tab = town_with_1_put_back()
  for press in ["Tune 2", back_to_today] { tab.click(press) }
  expect tab.is_visible("Put 2 back to today's times. Rider-minutes of waiting stay at 1,740.")
  expect tab.is_disabled("Proposed")

  for press in ["Timetable", "Download CSV"] { tab.click(press) }
  rows = csv.rows(tab.downloads()[0].text().replace("\u{feff}", ""), ',')
  expect rows.size == 15 and rows[0][5] == "Proposed" and rows[1..].all(row => row[5].is_empty())
}

test "a line that's put back isn't pinned, so the next search moves it again" {
  tab = town_with_1_put_back()
  expect tab.attribute("Pin 1", "aria-pressed") == "false"
  search(tab)
  expect starts(tab)[0] == ":01" and stepped_holds(tab) == ["0 min", "0 min"]
}

fn can_be_put_back(tab: BrowserTab, name: Str) -> Bool {
  tab.click("Tune {name}")
  is_enabled = tab.is_enabled(back_to_today)
  tab.click("Tune {name}")
  is_enabled
}

test "only a line that has moved and isn't pinned can be put back" {
  tab = open_with(small.town_with_bus_2())
  expect ["1", "2", "R"].map(name => can_be_put_back(tab, name)) == [false, false, false]
  search(tab)
  expect ["1", "2", "R"].map(name => can_be_put_back(tab, name)) == [true, false, false]

  for press in ["Tune 1", "Pin at these times"] { tab.click(press) }
  expect tab.is_disabled(back_to_today)
  tab.click("Pin 1")
  expect tab.is_enabled(back_to_today)
}

test "a line whose only change is a hold can be put back" {
  var network = small.town_with_bus_2()
  network.lines[0].kind = each(Kind.bus, :school)
  tab = open_with(network)
  for press in ["Tune 1", "Shorter hold out at Depot", back_to_today] { tab.click(press) }
  expect stepped_holds(tab) == ["4 min", "0 min"] and tab.is_disabled("Proposed")
  expect tab.is_visible("Put 1 back to today's times. Rider-minutes of waiting go from 0 to 1,740.")
}

test "a train can be put back, and the clocks switch to the proposal" {
  tab = open_with(small.town_with_bus_2())
  for press in ["Pin R", "Tune R", "Later whole line", "Later whole line"] { tab.click(press) }
  for press in ["Tune 1", "Earlier whole line", "Today", "Tune R", back_to_today] {
    tab.click(press)
  }

  expect starts(tab) == [":29", ":04", ":00", ":15", ":00", ":00"]
  expect tab.is_visible("Put R back to today's times. Rider-minutes of waiting go from 120 to 0.")
  expect tab.attribute("Proposed", "aria-pressed") == "true"
}

// Bus 1 has lost its hold and leaves Central at :29, so it needs two buses where today it has
// three. Bus 2 leaves North at this minute, and needs two in place of one unless that's today's
// :15.
fn town_with_1_lean(fleet: Int, leaves_north: Int) -> BrowserTab {
  network = Network { ..small.town_with_bus_2(), fleet }
  var proposal = network.lines.map(line => line.today)
  proposal[0] = Timing { out: Trip { start: 0 }, back: Trip { start: 29 } }
  proposal[1].back.start = leaves_north
  open_with(network, proposal: proposal)
}

const too_many_buses = "That would need 5 buses, and the fleet is 4."

test "a line isn't put back while another has the bus that it would need" {
  tab = town_with_1_lean(4, 16)
  for press in ["Tune 1", back_to_today] { tab.click(press) }
  expect tab.is_visible(too_many_buses) and not tab.has_text(css(".toasts"), "Put 1 back")
  expect starts(tab) == [":00", ":29", ":00", ":16", ":00", ":00"]

  for press in ["Tune 2", back_to_today, "Tune 1", back_to_today] { tab.click(press) }
  expect starts(tab) == [":00", ":05", ":00", ":15", ":00", ":00"]
}

test "the last line can be put back even if today's times don't fit the fleet" {
  tab = town_with_1_lean(3, 15)
  for press in ["Tune 1", back_to_today] { tab.click(press) }
  expect tab.is_disabled("Proposed")
  expect tab.has_text(css(".advice"), "needs 4 buses, but the fleet is 3")
}

test "a line that's pinned at other times stays there, and so there's still a proposal" {
  tab = open_with(small.town_with_bus_2())
  for press in ["Tune 2", "Later whole line", "Pin at these times"] { tab.click(press) }
  for press in ["Tune 1", "Later whole line", back_to_today] { tab.click(press) }
  expect starts(tab) == [":00", ":05", ":01", ":16", ":00", ":00"] and tab.is_enabled("Proposed")
}

test "putting a line back goes ahead though it breaks a promise, and names it" {
  tab = open_with_bus_at(24, small.town_promising(5, 8))
  for press in ["Tune 1", back_to_today] { tab.click(press) }
  expect starts(tab)[0] == ":00"
  expect tab.is_visible(
    "Put 1 back to today's times. Rider-minutes of waiting go from 300 to 1,740. {broken}"
  )
}

test "putting a line back ends a search, and works on the best that it had found" {
  tab = open_with(Network { ..sample.sample_network(), fleet: 99 })
  today = starts(tab)

  // The step makes sure that there's a saved proposal, which the search then leaves behind.
  for press in ["Tune 4", "Later whole line"] { tab.click(press) }
  stepped = starts(tab)
  tab.click("Search again")
  wait(30ms)
  (found, waiting) = (starts(tab), figures(tab)[1])
  expect tab.is_visible("Stop searching")

  // A search may have left any one line at today's times.
  at = List.filled_by(7, it => found[2 * it] != today[2 * it]).find(true)
    else panic("one has moved")
  name = sample.sample_network().lines[at].name
  if name != "4" { tab.click("Tune {name}") }
  tab.click(back_to_today)
  wait(50ms)
  expect tab.is_visible("Search again")
  expect tab.has_text(css(".toasts"), "go from {waiting} to {figures(tab)[1]}.")
  wait(10s)
  expect starts(tab) == found[..2 * at] + today[2 * at..2 * at + 2] + found[2 * at + 2..]

  tab.click("Undo")
  expect starts(tab) == found
  tab.click("Undo")
  expect starts(tab) == stepped
}

test "a refusal ends a search too, and keeps what it had found" {
  // The sample's lines can be run with 20 buses, but then line 23 can't have today's three.
  tab = open_with(Network { ..sample.sample_network(), fleet: 20 })
  for press in ["Tune 23", "Find better times"] { tab.click(press) }
  wait(30ms)
  found = starts(tab)
  expect tab.is_visible("Stop searching")

  tab.click(back_to_today)
  wait(50ms)
  expect tab.is_visible("That would need 21 buses, and the fleet is 20.")
  expect tab.is_visible("Search again")
  tab.reload()
  expect starts(tab) == found
}

test "the button fits its line, and the keys still undo once it has disabled itself" {
  tab = open_with(small.town_with_bus_2())
  for press in ["Tune 1", "Later whole line", back_to_today] { tab.click(press) }
  expect holds(tab.bounding_box(css(".details")), tab.bounding_box(back_to_today))
  wait(1s)
  tab.press("ctrl+z")
  expect starts(tab)[0] == ":01"
}

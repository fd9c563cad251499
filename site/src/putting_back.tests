// Giving up one line's move, with Back to today's times.
import csv
import test_tabs { BrowserTab, css, wait }
import ./helpers {
  breaks_the_promise, encloses, figures, open_with, open_with_bus_at, search, starts, stepped_holds,
}
import ./rules/helpers as small
import ./rules/line { Kind, Timing, Trip }
import ./rules/network { Network }
import ./rules/sample

with test_tabs

const back_to_today = "Back to today's times"

// A search has moved bus 1, a step has moved bus 2, and then 1 has been put back.
fn town_with_1_put_back() -> BrowserTab {
  tab = open_with(small.town_with_bus_2())
  search(tab)
  for press in ["Tune 2", "Later whole line", "Tune 1"] { tab.click(press) }
  expect starts(tab) == [":01", ":05", ":01", ":16", ":00", ":00"]
  expect stepped_holds(tab) == ["0 min", "0 min"] and tab.texts(css(".minutes b")) == ["2 min"]
  tab.click(back_to_today)
  tab
}

test "a line that's put back has today's starts and holds, and the page says what that cost" {
  tab = town_with_1_put_back()
  expect starts(tab) == [":00", ":05", ":01", ":16", ":00", ":00"]
  expect stepped_holds(tab) == ["4 min", "0 min"] and figures(tab)[1] == "1,740"
  expect tab.is_visible(
    "Put 1 back to today's times. Rider-minutes of waiting go from 120 to 1,740."
  )
}

test "putting a line back is saved, and is one step to undo and redo" {
  tab = town_with_1_put_back()
  tab.click(each("Undo", "Take it back"))
  expect starts(tab) == [":01", ":05", ":01", ":16", ":00", ":00"]
  expect stepped_holds(tab) == ["0 min", "0 min"]

  tab.click("Redo")
  expect starts(tab) == [":00", ":05", ":01", ":16", ":00", ":00"]
  tab.reload()
  tab.click("Tune 1")
  expect starts(tab) == [":00", ":05", ":01", ":16", ":00", ":00"]
  expect stepped_holds(tab) == ["4 min", "0 min"]
}

test "once the last line that had moved is put back, there's no proposal" {
  tab = town_with_1_put_back()
  for press in ["Tune 2", back_to_today] { tab.click(press) }
  expect tab.is_visible("Put 2 back to today's times. Rider-minutes of waiting stay at 1,740.")
  expect tab.is_disabled("Proposed")

  for press in ["Timetable", "Download CSV"] { tab.click(press) }
  rows = csv.rows(tab.downloads()[0].text().replace("\u{feff}", ""), ',')
  expect rows.size == 15 and rows[0][5] == "Proposed" and rows[1..].all(row => row[5].is_empty())
}

test "a line that's put back isn't pinned, so the next search moves it again" {
  tab = town_with_1_put_back()
  expect tab.attribute("Pin 1", "aria-pressed") == "false"
  search(tab)
  expect starts(tab)[0] == ":01" and stepped_holds(tab) == ["0 min", "0 min"]
}

fn can_be_put_back(tab: BrowserTab, name: Str) -> Bool {
  tab.click("Tune {name}")
  is_enabled = tab.is_enabled(back_to_today)
  tab.click("Tune {name}")
  is_enabled
}

test "only a line that has moved and isn't pinned can be put back" {
  tab = open_with(small.town_with_bus_2())
  expect ["1", "2", "R"].map(name => can_be_put_back(tab, name)) == [false, false, false]
  search(tab)
  expect ["1", "2", "R"].map(name => can_be_put_back(tab, name)) == [true, false, false]

  for press in ["Tune 1", "Pin at these times"] { tab.click(press) }
  expect tab.is_disabled(back_to_today)
  tab.click("Pin 1")
  expect tab.is_enabled(back_to_today)
}

test "a line whose only change is a hold can be put back" {
  var network = small.town_with_bus_2()
  network.lines[0].kind = each(Kind.bus, :school)
  tab = open_with(network)
  for press in ["Tune 1", "Shorter hold out at Depot", back_to_today] { tab.click(press) }
  expect stepped_holds(tab) == ["4 min", "0 min"] and tab.is_disabled("Proposed")
  expect tab.is_visible("Put 1 back to today's times. Rider-minutes of waiting go from 0 to 1,740.")
}

test "a train can be put back, and the clocks switch to the proposal" {
  tab = open_with(small.town_with_bus_2())
  for press in ["Pin R", "Tune R", "Later whole line", "Later whole line"] { tab.click(press) }
  for press in ["Tune 1", "Earlier whole line", "Today", "Tune R", back_to_today] {
    tab.click(press)
  }

  expect starts(tab) == [":29", ":04", ":00", ":15", ":00", ":00"]
  expect tab.is_visible("Put R back to today's times. Rider-minutes of waiting go from 120 to 0.")
  expect tab.attribute("Proposed", "aria-pressed") == "true"
}

// Bus 1 has lost its hold and leaves Central at :29, so it needs two buses where today it has
// three. Bus 2 leaves North at this minute, and needs two in place of one unless that's today's
// :15.
fn town_with_1_lean(fleet: Int, leaves_north: Int) -> BrowserTab {
  network = Network { ..small.town_with_bus_2(), fleet }
  var proposal = network.lines.map(line => line.today)
  proposal[0] = Timing { out: Trip { start: 0 }, back: Trip { start: 29 } }
  proposal[1].back.start = leaves_north
  open_with(network, proposal: proposal)
}

const too_many_buses = "That would need 5 buses, and the fleet is 4."

test "a line isn't put back while another has the bus that it would need" {
  tab = town_with_1_lean(4, 16)
  for press in ["Tune 1", back_to_today] { tab.click(press) }
  expect tab.is_visible(too_many_buses) and not tab.has_text(css(".toasts"), "Put 1 back")
  expect starts(tab) == [":00", ":29", ":00", ":16", ":00", ":00"]

  for press in ["Tune 2", back_to_today, "Tune 1", back_to_today] { tab.click(press) }
  expect starts(tab) == [":00", ":05", ":00", ":15", ":00", ":00"]
}

test "the last line can be put back even if today's times don't fit the fleet" {
  tab = town_with_1_lean(3, 15)
  for press in ["Tune 1", back_to_today] { tab.click(press) }
  expect tab.is_disabled("Proposed")
  expect tab.has_text(css(".advice"), "needs 4 buses, but the fleet is 3")
}

test "a line can be put back where a step to the same times is refused for the fleet" {
  var network = Network { ..small.town(), fleet: 3 }
  network.lines[0].today.back.start = 2
  tab = open_with(network)
  for press in ["Tune 1", "Earlier start out", "Later start out"] { tab.click(press) }
  expect tab.is_visible("That would need 4 buses, and the fleet is 3.")
  expect starts(tab)[..2] == [":29", ":02"]

  tab.click(back_to_today)
  expect starts(tab)[..2] == [":00", ":02"] and tab.is_disabled("Proposed")
}

test "a line that's pinned at other times stays there, and so there's still a proposal" {
  tab = open_with(small.town_with_bus_2())
  for press in ["Tune 2", "Later whole line", "Pin at these times"] { tab.click(press) }
  for press in ["Tune 1", "Later whole line", back_to_today] { tab.click(press) }
  expect starts(tab) == [":00", ":05", ":01", ":16", ":00", ":00"] and tab.is_enabled("Proposed")
}

test "putting a line back goes ahead though it breaks a promise, and names it" {
  tab = open_with_bus_at(24, small.town_promising(5, 8))
  for press in ["Tune 1", back_to_today] { tab.click(press) }
  expect starts(tab)[0] == ":00"
  expect tab.is_visible(
    "Put 1 back to today's times. Rider-minutes of waiting go from 300 to 1,740. {breaks_the_promise}"
  )
}

test "putting a line back ends a search, and works on the best that it had found" {
  tab = open_with(Network { ..sample.sample_network(), fleet: 99 })
  today = starts(tab)

  // The step makes sure that there's a saved proposal, which the search then leaves behind.
  for press in ["Tune 4", "Later whole line"] { tab.click(press) }
  stepped = starts(tab)
  tab.click("Search again")
  wait(30ms)
  (found, waiting) = (starts(tab), figures(tab)[1])
  expect tab.is_visible("Stop searching")

  // A search may have left any one line at today's times.
  at = List.filled_by(7, it => found[2 * it] != today[2 * it]).find(true)
    else panic("one has moved")
  name = sample.sample_network().lines[at].name
  if name != "4" { tab.click("Tune {name}") }
  tab.click(back_to_today)
  wait(50ms)
  expect tab.is_visible("Search again")
  expect tab.has_text(css(".toasts"), "go from {waiting} to {figures(tab)[1]}.")
  wait(10s)
  expect starts(tab) == found[..2 * at] + today[2 * at..2 * at + 2] + found[2 * at + 2..]

  tab.click("Undo")
  expect starts(tab) == found
  tab.click("Undo")
  expect starts(tab) == stepped
}

test "a refusal to put a line back still ends a search, and keeps what it had found" {
  // The sample's lines can be run with 20 buses, but then line 23 can't have today's three.
  tab = open_with(Network { ..sample.sample_network(), fleet: 20 })
  for press in ["Tune 23", "Find better times"] { tab.click(press) }
  wait(30ms)
  found = starts(tab)
  expect tab.is_visible("Stop searching")

  tab.click(back_to_today)
  wait(50ms)
  expect tab.is_visible("That would need 21 buses, and the fleet is 20.")
  expect tab.is_visible("Search again")
  tab.reload()
  expect starts(tab) == found
}

test "Back to today's times fits its line, and the keys still undo once it has disabled itself" {
  tab = open_with(small.town_with_bus_2())
  for press in ["Tune 1", "Later whole line", back_to_today] { tab.click(press) }
  expect encloses(tab.bounding_box(css(".details")), tab.bounding_box(back_to_today))
  wait(1s)
  tab.press("ctrl+z")
  expect starts(tab)[0] == ":01"
}

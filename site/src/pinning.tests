// Pinning lines, and what becomes of a pin when the proposal goes.
import test_tabs { BrowserTab, css, open_tab, wait }
import ./helpers {
  breaks_the_promise, choose, enter, open_with, open_with_bus_at, promise, search, starts,
}
import ./rules/helpers as small
import ./rules/network { Network }
import ./rules/sample

with test_tabs

test "pinning the trains and school services puts them back, and the search goes round them" {
  tab = open_tab("/")
  today = starts(tab)
  search(tab)
  expect tab.has_text(css(".advice"), "This proposal moves")

  tab.click("Pin trains and school services, and search again")
  wait(10s)
  expect starts(tab)[..2] == [":04", ":20"] and starts(tab)[12..] == [":07", ":14"]
  expect starts(tab) != today
  expect tab.attribute("Pin S1", "aria-pressed") == "true"
  expect tab.attribute("Pin 4", "aria-pressed") == "false"
  expect tab.has_text(css(".advice"), "keeps every frequency")

  tab.click(css(".transfer", showing: "34 riders"))
  expect tab.has_text(css(`[aria-label="Northgate"] .moral`), "wait 28 min. Both lines are pinned.")
}

test "pinning the trains and school services leaves a pin of hers where she put it" {
  set_time_limit(120s)
  tab = open_tab("/")
  tab.click("Tune S1")
  tab.click("Later whole line")
  tab.click("Pin at these times")
  tab.click("Tune 90")
  tab.click("Later whole line")
  expect tab.has_text(css(".advice"), "This proposal moves 90, whose")

  tab.click("Pin trains and school services, and search again")
  wait(10s)
  expect starts(tab)[..2] == [":05", ":21"] and starts(tab)[12..] == [":07", ":14"]
}

test "with every line pinned, the search says that it found nothing" {
  tab = open_with(small.crossing())
  tab.click("Pin T")
  tab.click("Pin B")
  tab.click("Find better times")
  expect tab.is_visible("The search found nothing better than today's timetable.")
  expect tab.is_disabled("Proposed")
}

test "pinning the only line that had moved leaves a proposal that's just today's times" {
  tab = open_with_bus_at(24, small.town())
  tab.click("Pin 1")
  expect starts(tab) == [":00", ":05", ":00", ":00"] and tab.is_enabled("Proposed")
}

test "a pin in the middle of a search ends it, and the line stays at its pin" {
  tab = open_tab("/")
  tab.click("Find better times")
  wait(50ms)
  tab.click("Pin 4")
  at_the_pin = starts(tab)
  wait(10s)
  expect starts(tab) == at_the_pin and starts(tab)[2..4] == [":03", ":07"]
}

test "a train that's pinned at other times gets a hold that she enters for it" {
  tab = open_with(small.crossing())
  tab.click("Tune T")
  tab.click("Later whole line")
  tab.click("Pin at these times")
  tab.click("Edit line")
  tab.type("Hold back at stop 2", "2")
  tab.click("Save line")

  // It leaves South at :05, takes 8 minutes to the Cross, and stands there for 2.
  tab.click(css(".transfer", showing: "20 riders"))
  expect tab.texts(css(".story dd"))[1] == ":15 :45"
}

test "discarding names a line that's still pinned at other times, and a search puts it there" {
  tab = open_with(small.town())
  for press in ["Tune 1", "Later whole line", "Pin at these times"] { tab.click(press) }
  choose(tab, "Discard the proposal")
  expect starts(tab)[..2] == [":00", ":05"]
  expect tab.is_visible(
    "Discarded the proposal. 1 is still pinned at other times, and the next search or step puts it there."
  )

  search(tab)
  expect starts(tab)[..2] == [":01", ":06"]
}

test "discarding names each such line, even if only a hold differs, and a step puts them there" {
  var network = Network { ..small.crossing(), fleet: 9 }
  network.put_line(small.half_hourly(3, "C", ["East", "Pier"], [5]))
  tab = open_with(network)
  for press in ["Tune T", "Later whole line", "Pin at these times"] { tab.click(press) }
  for press in ["Tune B", "Longer hold out at Cross", "Pin at these times"] { tab.click(press) }
  choose(tab, "Discard the proposal")
  expect not tab.is_visible("held 1 min")
  expect tab.is_visible(
    "Discarded the proposal. T and B are still pinned at other times, and the next search or step puts them there."
  )

  for press in ["Tune C", "Later whole line"] { tab.click(press) }
  expect starts(tab)[..2] == [":19", ":05"] and tab.is_visible("held 1 min")
}

const lasting_pin = "R is still pinned at other times, and the next search or step puts it there."

// Today needs four buses, and the proposal three. R is pinned a minute later than it runs today.
fn town_with_a_bus_saved() -> BrowserTab {
  var network = small.town()
  network.lines[0].kind = :school
  network.lines[0].today.back.start = 2
  network.lines[1].pin = network.lines[1].shifted(network.lines[1].today, 1)
  tab = open_with(network)
  for press in ["Tune 1", "Earlier start out"] { tab.click(press) }
  tab
}

test "a proposal that's lost for want of buses names the lines still pinned at other times" {
  tab = town_with_a_bus_saved()
  promise(tab, "1", "1")
  enter(tab, "Buses in the fleet", "2")
  expect tab.is_visible(
    "The proposal no longer fits the fleet, so search again. {lasting_pin} {breaks_the_promise}"
  )
}

test "a proposal that's lost by pinning the trains names the lines still pinned at other times" {
  tab = town_with_a_bus_saved()
  tab.click("Pin trains and school services, and search again")
  expect tab.is_visible("The proposal no longer fits the fleet. {lasting_pin}")
}

test "a line can be pinned where it was put" {
  tab = open_with(small.crossing())
  tab.click("Tune B")
  tab.click("Later whole line")
  tab.click("Pin at these times")
  expect tab.is_disabled("Later whole line")
  search(tab)
  expect starts(tab)[2..] == [":11", ":04"] and starts(tab)[..2] != [":18", ":04"]
}

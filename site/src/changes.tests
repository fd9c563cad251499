import test_tabs { BrowserTab, css, open_tab, wait }
import ./helpers { breaks_the_promise, choose, enter, figures, open_with, promise, search, starts }
import ./rules/helpers as small
import ./rules/sample

with test_tabs

test "discarding the proposal goes back to today" {
  tab = open_with(small.crossing())
  search(tab)
  choose(tab, "Discard the proposal")
  expect starts(tab) == [":18", ":04", ":10", ":03"] and tab.is_disabled("Proposed")
  expect tab.is_visible("Discarded the proposal.")
}

// Bus 2 makes the Depot a hub, so a search may drop bus 1's hold there.
fn town_searched_with_bus_2() -> BrowserTab {
  tab = open_with(small.town_with_bus_2())
  search(tab)
  tab.click("Tune 1")
  tab
}

fn remove_bus_2(tab: BrowserTab) {
  for press in ["Tune 2", "Edit line", "Remove line", "Tune 1"] { tab.click(press) }
}

// The open line's start and first hold on its way out, and then each transfer's wait.
fn start_hold_and_wait(tab: BrowserTab) -> List<Text> {
  tab.texts(css(".stepper output"))[1..3] + tab.texts(css(".minutes b"))
}

test "a hold that was cut at a hub comes back when the hub goes, and the start stays" {
  tab = town_searched_with_bus_2()
  expect start_hold_and_wait(tab) == [":01", "0 min", "2 min"]
  remove_bus_2(tab)
  expect start_hold_and_wait(tab) == [":01", "4 min", "28 min"]
  expect tab.is_visible("Removed line 2. That changes the proposed times of 1.")
}

test "one message has all that removing a line did, and one press takes it all back" {
  tab = open_with(small.town_with_bus_2())
  promise(tab, "2", "5")
  tab.click("Tune 1")
  for _ in 0..4 { tab.click("Shorter hold out at Depot") }
  expect start_hold_and_wait(tab) == [":00", "0 min", "3 min"]

  remove_bus_2(tab)
  expect tab.is_visible(
    "Removed line 2. That changes the proposed times of 1. {breaks_the_promise}"
  )
  expect start_hold_and_wait(tab) == [":00", "4 min", "29 min"] and tab.is_enabled("Proposed")

  tab.click("Take it back")
  expect tab.is_visible("Tune 2") and start_hold_and_wait(tab) == [":00", "0 min", "3 min"]
}

test "a pinned line keeps its holds when the hub goes, until it's unpinned" {
  tab = town_searched_with_bus_2()
  tab.click("Pin at these times")
  remove_bus_2(tab)
  expect start_hold_and_wait(tab) == [":01", "0 min", "2 min"] and tab.is_visible("Removed line 2.")

  tab.click("Pin 1")
  expect start_hold_and_wait(tab) == [":01", "4 min", "28 min"]
  expect tab.is_visible("That changes the proposed times of 1.")
}

test "the proposal goes if the fleet can't run a hold that comes back" {
  tab = town_searched_with_bus_2()
  for _ in 0..5 { tab.click("Earlier start back") }
  enter(tab, "Buses in the fleet", "3")
  expect figures(tab).last() == "3" and tab.is_enabled("Proposed")

  for press in ["Tune 2", "Edit line"] { tab.click(press) }
  tab.type("Stop 1", "Garage")
  tab.click("Save line")
  expect tab.is_visible("The proposal no longer fits the fleet, so search again.")
}

test "the offer to take something back goes when there's a later change" {
  tab = open_with(small.crossing())
  expect tab.is_visible("Take it back")
  tab.click("Pin B")
  wait(500ms)
  expect not tab.is_visible("Take it back")
}

test "a removed transfer can be taken back while a search runs" {
  set_time_limit(120s)
  var network = sample.sample_network()
  network.transfers[0].riders = 0
  tab = open_with(network)
  search(tab)
  tab.click(css(`[aria-label="Central Station"] li:last-child .transfer`))
  tab.click("Edit this transfer at Central Station")
  tab.click("Remove transfer")
  tab.click("Search again")
  tab.click("Take it back")
  wait(10s)
  expect tab.count(css(".transfer")) == 18
}

test "taking a change back shows just what was there before it, with or without a search" {
  set_time_limit(180s)
  tab = open_tab("/")
  tab.click("Find better times")
  wait(each(15ms, 10s))

  (opener, press) =
    each(("More", "Discard the proposal"), ("Edit this transfer at Northgate", "Remove transfer"))
  tab.click(opener)
  before = starts(tab) + figures(tab)
  tab.click(press)
  tab.click("Take it back")
  wait(10s)
  expect starts(tab) + figures(tab) == before
}

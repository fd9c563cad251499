import test_tabs { BrowserTab, css, open_tab, wait }
import ./helpers { figures, open_with, search }
import ./rules/helpers as small
import ./rules/line { Line, Stop }
import ./rules/network { Network }

with test_tabs

fn average_wait(tab: BrowserTab) -> F64 { figures(tab)[0].to_float() else panic("it's a number") }

test "a search shortens the waits with the same buses, and today is still there to see" {
  tab = open_tab("/")
  expect tab.is_disabled("Proposed")
  today = tab.texts(css(".story dd"))

  tab.click("Find better times")
  wait(5s)
  expect tab.texts(css(".summary .was"))[0] == "14.4" and average_wait(tab) < 5.0
  expect figures(tab).last()?.to_int() is some(buses) and buses <= 22
  expect tab.texts(css(".story dd")) != today

  tab.click("Today")
  expect tab.texts(css(".story dd")) == today
}

test "a search that's stopped keeps what it had found" {
  tab = open_tab("/")
  tab.click("Find better times")
  wait(30ms)
  tab.click("Stop searching")
  wait(30ms)
  expect tab.is_visible("Search again") and average_wait(tab) < 14.4
}

test "undo in the middle of a search just stops it" {
  tab = open_tab("/")
  tab.click("Pin 4")
  tab.click("Find better times")
  wait(30ms)
  tab.click("Undo")
  wait(5s)
  expect tab.is_disabled("Proposed") and tab.attribute("Pin 4", "aria-pressed") == "true"
}

test "a search proposes times that fit the fleet, even if no rider gains by them" {
  var network = small.crossing()
  network.fleet = 2
  for edit transfer in network.transfers { transfer.riders = 0 }
  tab = open_with(network)
  search(tab)
  expect tab.texts(css(".summary .was")).last() == "3" and figures(tab).last() == "2"
}

test "lines that meet no other keep their times, and aren't given spare buses" {
  var network = Network { ..small.crossing(), fleet: 99 }
  var bus = copy network.lines[1]
  bus.today.back.start = 9
  for id in 3..=5 {
    stops = bus.stops.map(stop => Stop { place: "{stop.place} {id}", platform: "" })
    network.lines.push(Line { ..bus, id, name: "X{id}", stops })
  }

  tab = open_with(network)
  search(tab)
  expect tab.texts(css(".start b"))[4..] == [":10", ":09", ":10", ":09", ":10", ":09"]
  expect tab.texts(css(".summary .was")).last() == "9" and figures(tab).last() == "9"
}

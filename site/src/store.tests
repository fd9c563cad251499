import test_tabs { TabStorageArea, css, open_tab }
import ./helpers { choose, enter, open_with, plan_text }
import ./rules/helpers as small
import ./rules/network { Network }

with test_tabs

// A test can't kill its browser, so this looks in the one area that outlasts that.
test "her next change saves a plan where a crash can't undo it, even one from an earlier version" {
  tab = open_tab("/")
  tab.store(:local, "plan", plan_text(small.crossing()))
  tab.reload()
  tab.click("Pin B")
  expect document.read_saved(tab.stored(:unsent, "plan") else "")?.network.name == "Crossing"
  tab.reload()
  expect tab.attribute("Pin B", "aria-pressed") == "true"
}

test "a change to an earlier version's plan is saved apart, and leaves that version's text alone" {
  tab = open_tab("/")
  earlier = plan_text(Network { ..small.town(), fleet: 4 })
  tab.store(:local, "plan", earlier)
  tab.reload()
  enter(tab, "Buses in the fleet", "5")
  tab.reload()
  expect (tab.value("Name of the network"), tab.value("Buses in the fleet")) == ("Town", "5")
  expect tab.stored(:local, "plan") == earlier
}

test "work goes on when the browser has no room to save it" {
  tab = open_with(small.crossing())
  tab.set_storage_full(true)
  for pin in ["Pin B", "Pin T"] { tab.click(pin) }
  expect tab.count(css(".pin[aria-pressed=true]")) == 2
  expect tab.has_text(css("#notices"), "save")
}

test "saved text that can't be read is reported" {
  tab = open_tab("/")
  tab.store(each(TabStorageArea.unsent, :local), "plan", "\{")
  tab.reload()
  expect tab.has_text(css(".alert"), "can't be read") and tab.count(css(".hub")) == 3
}

test "a saved plan with a transfer that isn't served is reported, and never drawn" {
  var network = small.crossing()
  network.transfers[0].hub = "West"
  tab = open_tab("/")
  tab.store(each(TabStorageArea.unsent, :local), "plan", plan_text(network))
  tab.reload()
  expect tab.has_text(css(".alert"), "can't be read") and tab.count(css(".hub")) == 3
}

test "she can get back a saved plan that can't be read, even after she has made a change" {
  tab = open_tab("/")
  damaged = plan_text(small.crossing()).replace(":15,", ":14,")
  tab.store(each(TabStorageArea.unsent, :local), "plan", damaged)
  for _ in 0..each(0..3) { tab.click("Pin 4") }
  tab.reload()
  choose(tab, "Download the plan that can't be read")
  expect tab.downloads()[0].text() == damaged
}

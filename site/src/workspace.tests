import json
import test_tabs { css, open_tab }
import ./helpers { open_with }
import ./rules/helpers as small
import ./rules/network { Network }

with test_tabs

test "a form that was left open doesn't put back what another tab has corrected" {
  (first, second) = (open_with(small.crossing()), open_tab("/"))
  for tab in [first, second] {
    tab.click("Tune B")
    tab.click("Edit line")
  }

  second.type("Least turnaround, min", "9")
  second.click("Save line")
  first.type("Name or number", "B2")
  first.click("Save line")
  expect second.texts(css(".layover"))[0] == "Stands 12 min at East, needs 9"

  // Her own typing isn't lost either.
  expect first.has_text(css("dialog .alert"), "The network has changed")
  first.click("Save line")
  expect second.is_visible("Tune B2")
}

test "a tab that was frozen while another saved doesn't erase that when it wakes" {
  tab = open_with(small.crossing())
  newer = json.encode(Document { network: Network { ..small.crossing(), fleet: 50 } })
  tab.store(:local, "plan", newer, is_heard: false)
  tab.click("Pin B")
  expect tab.value("Buses in the fleet") == "50"
  expect tab.has_text(css(".toasts"), "Another tab has changed the plan")
}

import test_tabs { css, open_tab }
import ../helpers { enter, figures, open_with, search, starts, stepped_holds }
import ../rules/helpers as small

with test_tabs

test "a limit that's out of range is turned down" {
  tab = open_with(small.crossing())
  enter(tab, "Buses in the fleet", "-1")
  enter(tab, "Small delay, min", "6")
  tab.reload()
  expect (tab.value("Buses in the fleet"), tab.value("Small delay, min")) == ("3", "2")
}

test "a smaller fleet takes away a proposal that it can't run, and the next one fits" {
  set_time_limit(120s)
  tab = open_tab("/")
  search(tab)
  enter(tab, "Buses in the fleet", "19")
  expect tab.is_disabled("Proposed")
  expect tab.is_visible("The proposal no longer fits the fleet, so search again.")
  expect tab.has_text(css(".advice"), "needs 22 buses, but the fleet is 19.")

  tab.click("Find better times")
  expect tab.has_text(css(".toasts"), "the lines need at least 20 buses.")
  enter(tab, "Buses in the fleet", "20")
  search(tab)
  expect figures(tab).last() == "20"
}

test "a shorter limit on holds cuts a hold that's over it, and stops another" {
  tab = open_with(small.crossing())
  tab.click("Tune B")
  for _ in 0..2 { tab.click("Longer hold out at Cross") }
  enter(tab, "Longest hold, min", "1")
  expect stepped_holds(tab) == ["1 min", "0 min"]

  for _ in 0..2 { tab.click("Longer hold out at Cross") }
  expect stepped_holds(tab) == ["1 min", "0 min"]
}

test "a shorter limit on holds leaves the starts that she tuned, and says what it changed" {
  tab = open_with(small.crossing())
  tab.click("Tune B")
  for _ in 0..3 { tab.click("Later whole line") }
  for _ in 0..2 { tab.click("Longer hold out at Cross") }
  enter(tab, "Longest hold, min", "1")
  expect starts(tab)[2..] == [":13", ":06"]
  expect tab.is_visible("That changes the proposed times of B.")
}

import test_tabs { css, open_tab, wait }
import ./helpers { enter, open_with }
import ./rules/helpers as small
import ./rules/network { Network }

with test_tabs

test "just the last 100 changes can be undone, and the keys redo one" {
  set_time_limit(120s)
  tab = open_with(Network { ..small.town(), fleet: 4 })
  for fleet in 5..=105 { enter(tab, "Buses in the fleet", "{fleet}") }
  for _ in 0..100 { tab.click("Undo") }
  expect tab.value("Buses in the fleet") == "5" and tab.is_disabled("Undo")
  tab.press("ctrl+shift+z")
  expect tab.value("Buses in the fleet") == "6"
}

test "the browser asks before a reload just when that would change the plan that's shown" {
  set_time_limit(180s)
  tab = open_tab("/")
  tab.set_storage_full(each(false, true))
  tab.click(each("Find better times", "Pin 4"))
  wait(each(30ms, 10s))

  starts_and_pins = css(".start, .pin[aria-pressed=true]")
  shown = tab.texts(starts_and_pins)
  tab.reload()
  expect tab.browser_messages().has("Leave site?") == (tab.texts(starts_and_pins) != shown)
}

import test_tabs { css, open_tab, wait }

with test_tabs

test "the browser asks before a reload just when that would change the plan that's shown" {
  set_time_limit(180s)
  tab = open_tab("/")
  tab.set_storage_full(each(false, true))
  tab.click(each("Find better times", "Pin 4"))
  wait(each(30ms, 10s))

  starts_and_pins = css(".start, .pin[aria-pressed=true]")
  shown = tab.texts(starts_and_pins)
  tab.reload()
  expect tab.browser_messages().has("Leave site?") == (tab.texts(starts_and_pins) != shown)
}

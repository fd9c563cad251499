import test_tabs { css, role }
import ../helpers { open_with }
import ../rules/helpers as small

with test_tabs

test "the browser asks before a reload loses a half-typed line" {
  tab = open_with(small.crossing())
  tab.click("Add a line")
  tab.type("Name or number", "9")
  tab.reload()
  expect tab.browser_messages() == ["Leave site?"]
}

test "every form asks before Escape or a reload closes it, just when she has typed in it" {
  set_time_limit(180s)
  (opener, field) = each(
    ("Add a line", "Name or number"),
    ("Edit line", "Minutes out from stop 1"),
    ("Add a transfer at Cross", "Riders an hour"),
    ("Edit this transfer at Cross", "Walk, min"),
    ("Cross", "Name of the hub"),
  )
  has_typed = each(true, false)
  tab = open_with(small.crossing())
  tab.click("Tune B")
  tab.click(role(:button, opener))
  if has_typed { tab.type(field, "9") }

  if each(true, false) {
    tab.press("escape")
    if has_typed { tab.click("Keep editing") }
    expect if has_typed { tab.value(field) == "9" } else { tab.count(css("dialog")) == 0 }
  } else {
    tab.reload()
    expect tab.browser_messages().has("Leave site?") == has_typed
  }
}

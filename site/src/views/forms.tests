import test_tabs
import ../helpers { open_with }
import ../rules/helpers as small

with test_tabs

test "the browser asks before a reload loses a half-typed line" {
  tab = open_with(small.crossing())
  tab.click("Add a line")
  tab.type("Name or number", "9")
  tab.reload()
  expect tab.browser_messages() == ["Leave site?"]
}

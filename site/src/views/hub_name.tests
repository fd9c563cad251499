import test_tabs { css }
import ../helpers { enter, figures, open_with }
import ../rules/helpers as small

with test_tabs

test "a renamed hub keeps its transfers, its walks and the proposal's holds" {
  tab = open_with(small.crossing())
  tab.click("Tune B")
  tab.click("Longer hold out at Cross")
  before = figures(tab)

  tab.click(css(".hub h2 button"))
  enter(tab, "Name of the hub", "west")
  expect tab.is_visible("There's already a place called west.")
  enter(tab, "Name of the hub", " King's Cross ")
  expect tab.texts(css(".hub h2")) == ["King's Cross"]
  expect figures(tab) == before and before[1] == "150"
}

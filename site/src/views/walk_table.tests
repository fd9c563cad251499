import test_tabs { css }
import ../helpers { enter, figures, open_with }
import ../rules/helpers as small

with test_tabs

test "a line that moves platform gets an assumed walk, which is flagged until it's entered" {
  tab = open_with(small.crossing())
  tab.click("Tune B")
  tab.click("Edit line")
  tab.type("Platform at stop 2", "Street")
  tab.click("Save line")
  expect tab.texts(css(".minutes")) == ["12 min", "20.5 min"]
  expect tab.has_text(css(".alert"), "5 min is assumed for 1 walk")

  tab.click("Walks")
  expect tab.texts(css("tbody td")) == ["Cross", "Rail", "Street", "2", "Assumed"]
  enter(tab, "Walk at Cross between platform Rail and platform Street", "1")
  expect tab.count(css(".alert")) == 0 and not tab.is_visible("Assumed")

  // 60 riders now wait 1 minute, and 20 wait 2 or 17.
  expect figures(tab)[1] == "250"
}

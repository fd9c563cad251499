import test_tabs { css }
import ../helpers { enter, open_with }
import ../rules/helpers as small

with test_tabs

test "the clock draws each visit, walk, wait and warning where the timetable has it" {
  tab = open_with(small.crossing())
  expect tab.count(css(".visit")) == 12 and tab.count(css(".breaks")) == 0

  // Riders off the :58 train reach the stop at :01, and wait for the :15.
  expect tab.attribute(css("path.walk:last-child"), "d") == face.wedge(58, 61)
  expect tab.attribute(css("path.wait:nth-child(2)"), "d") == face.wedge(1, 15)

  tab.click("Tune B")
  tab.click("Later start out")
  tab.click("Longer hold out at Cross")

  // The bus is now in at :01 and leaves at :02, which a delay of 2 minutes would miss.
  outbound = ".ring.color-1 .lane:nth-of-type(1)"
  expect tab.attribute(css(outbound), "style") == "rotate: 6deg;"
  expect tab.attribute(css("{outbound} path:first-child"), "d") == face.arc(0, 1, 102.2)
  expect tab.attribute(css(".ring.color-0 .lane:nth-of-type(2)"), "style") == "rotate: 72deg;"
  expect tab.count(css(".lane.faint")) == 2 and tab.count(css("{outbound}.faint")) == 0
  expect tab.count(css(".breaks")) == 2
  expect tab.attribute(css(".breaks:last-of-type"), "transform") == "translate(29.73 -139.88)"

  tab.click("Today")
  expect tab.attribute(css(outbound), "style") == "rotate: 0deg;"
  expect tab.texts(css(".wait-figure")) == ["14"]
}

test "the clock warns of just the connections that her delay would break" {
  tab = open_with(small.crossing())
  tab.click("Tune B")
  for _ in 0..2 { tab.click("Later start out") }

  // Riders off the train now wait 1 minute.
  expect tab.count(css(".breaks")) == 2
  enter(tab, "Small delay, min", "1")
  expect tab.count(css(".breaks")) == 0
}

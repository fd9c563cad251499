import test_tabs { css, role }
import ../helpers { enter, open_with }
import ../rules/helpers as small

with test_tabs

test "the table has each transfer's waits, and then how a proposal changes them" {
  tab = open_with(small.crossing())
  tab.click("Transfers")
  expect tab.texts(css(".name > span"))
    == ["T from North", "B to East", "B from East", "T to North"]
  expect tab.texts(css(".wait-chip")) == ["14", "14", "0!", "15", "0!", "15"]

  tab.click("Tune B")
  for _ in 0..2 { tab.click("Longer hold out at Cross") }
  for _ in 0..4 { tab.click("Earlier start back") }
  expect tab.texts(css(".wait-chip")) == ["1!", "1!", "4", "19", "4", "19"]
  expect tab.texts(css("tbody td"))[1..7] == ["Cross", "60", "3", "14", "1", "gains 13"]

  tab.click("Proposed")
  tab.click("Proposed")
  expect tab.texts(css("tbody .change")) == ["loses 4", "gains 13"]
}

test "a row's button edits that transfer" {
  tab = open_with(small.crossing())
  tab.click("Transfers")
  tab.click("Edit B from East → T to North at Cross")
  expect tab.value("Riders an hour") == "20"
}

test "a filter for transfers at risk follows the proposal" {
  tab = open_with(small.crossing())
  tab.click("Transfers")
  tab.click("Filter by Risk")
  tab.click(role(:checkbox, "At risk"))
  tab.press("escape")
  expect tab.texts(css(".name > span")) == ["B from East", "T to North"]

  tab.click("Tune B")
  tab.click("Later whole line")
  expect tab.texts(css(".name > span")) == ["T from North", "B to East"]
}

test "with no proposal, the columns for one are blank even if she shows them" {
  tab = open_with(small.crossing())
  tab.click("Transfers")
  tab.click("Columns")
  for column in ["Proposed", "Change", "Result"] { tab.click(role(:checkbox, column)) }
  cells = tab.texts(css("tbody td"))
  expect cells[4..7] == ["14", "", ""] and cells[8].is_empty()
}

test "each wait names its arrival and departure, and is red by her own delay" {
  tab = open_with(small.crossing())
  tab.click("Transfers")
  expect tab.attribute(css("tr:first-child .wait-chip:last-child"), "data-tip")
    == "Arrives :58, leaves :15"

  tab.click("Tune B")
  for _ in 0..4 { tab.click("Earlier start back") }
  enter(tab, "Small delay, min", "4")
  expect tab.texts(css(".wait-chip")) == ["14", "14", "4", "19", "4", "19"]
  enter(tab, "Small delay, min", "5")
  expect tab.texts(css(".wait-chip")) == ["14", "14", "4!", "19", "4!", "19"]
}

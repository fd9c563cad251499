import test_tabs { BrowserTab, css, open_tab }
import ../helpers { figures, open_with }
import ../rules/helpers as small

with test_tabs

fn fill_in(tab: BrowserTab, from: Str, to: Str, riders: Str) {
  tab.type("Arriving on", from)
  tab.type("Leaving on", to)
  tab.type("Riders an hour", riders)
}

test "a new transfer takes the walk between its platforms, and counts in the totals" {
  tab = open_with(small.crossing())
  tab.click("Add a transfer at Cross")
  fill_in(tab, "T from South", "B to West", "100")
  expect tab.value("Walk, min") == "3"
  tab.click("Save transfer")

  // The train is in at :12, and the bus leaves at :24.
  expect tab.texts(css(".minutes")) == ["9 min", "14 min", "7.5 min"]
  expect figures(tab)[..3] == ["10.5", "1,890", "3"]
}

test "a change to one transfer's walk is a change for all between those platforms" {
  tab = open_with(small.crossing())
  tab.click("Edit this transfer at Cross")
  expect tab.is_visible("Every transfer between platform Bay and platform Rail has this walk.")
  tab.type("Walk, min", "2")
  tab.click("Save transfer")
  expect tab.texts(css(".minutes")) == ["0 min", "8.5 min"]
}

test "a half-filled or repeated transfer isn't saved" {
  tab = open_with(small.crossing())
  tab.click("Add a transfer at Cross")
  tab.click("Save transfer")
  expect tab.is_visible("Choose the service that riders arrive on.")
  fill_in(tab, "T from North", "B to East", "")
  tab.click("Save transfer")
  expect tab.is_visible("Enter the riders an hour, as 0 to 100,000.")
  tab.type("Riders an hour", "5")
  tab.click("Save transfer")
  expect tab.is_visible("That transfer is already listed. Edit that one instead.")

  // Riders can't change from a line to itself, so this clears the other choice.
  tab.type("Arriving on", "B from West")
  tab.click("Save transfer")
  expect tab.is_visible("Choose the service that riders leave on.")
  tab.click("Cancel")
  expect tab.count(css(".transfer")) == 2
}

test "a walk that was typed for one pair of platforms isn't saved for another" {
  tab = open_tab("/")
  tab.click("Edit this transfer at Central Station")
  tab.type("Walk, min", "9")
  tab.type("Leaving on", "4 to Harbor")
  expect tab.value("Walk, min") == "4"

  tab.type("Hub", "Market Square")
  fill_in(tab, "12 from Fenside", "7 to Hospital", "5")
  expect tab.value("Walk, min") == "1"
}

test "the transfer that's on the clock is the one that's removed" {
  tab = open_with(small.crossing())
  tab.click(css(".transfers li:last-child button"))
  expect tab.is_visible("Riders walk 3 min and wait 0 to 15 min. A 2 min delay breaks 2 of 4.")
  tab.click("Edit this transfer at Cross")
  tab.click("Remove transfer")
  expect tab.texts(css(".minutes")) == ["14 min"]
}

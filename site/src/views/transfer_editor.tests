import test_tabs { BrowserTab, css, open_tab, role }
import ../helpers { enter, figures, open_with, promise }
import ../rules/helpers as small
import ../rules/network { Network }

with test_tabs

fn fill_in(tab: BrowserTab, from: Str, to: Str, riders: Str) {
  tab.type("Arriving on", from)
  tab.type("Leaving on", to)
  tab.type("Riders an hour", riders)
}

test "a new transfer takes the walk between its platforms, and counts in the totals" {
  tab = open_with(small.crossing())
  tab.click("Add a transfer at Cross")
  fill_in(tab, "T from South", "B to West", "100")
  expect tab.value("Walk, min") == "3"
  tab.click("Save transfer")

  // The train is in at :12, and the bus leaves at :24.
  expect tab.texts(css(".minutes")) == ["9 min", "14 min", "7.5 min"]
  expect figures(tab)[..3] == ["10.5", "1,890", "3"]
}

test "a change to one transfer's walk is a change for all between those platforms" {
  tab = open_with(small.crossing())
  tab.click("Edit this transfer at Cross")
  expect tab.is_visible("Every transfer between platform Bay and platform Rail has this walk.")
  tab.type("Walk, min", "2")
  tab.click("Save transfer")
  expect tab.texts(css(".minutes")) == ["0 min", "8.5 min"]
}

test "a half-filled or repeated transfer isn't saved" {
  tab = open_with(small.crossing())
  tab.click("Add a transfer at Cross")
  tab.click("Save transfer")
  expect tab.is_visible("Choose the service that riders arrive on.")
  fill_in(tab, "T from North", "B to East", "")
  tab.click("Save transfer")
  expect tab.is_visible("Enter the riders an hour, as 0 to 100,000.")
  tab.type("Riders an hour", "5")
  tab.click("Save transfer")
  expect tab.is_visible("That transfer is already listed. Edit that one instead.")

  // Riders can't change from a line to itself, so this clears the other choice.
  tab.type("Arriving on", "B from West")
  tab.click("Save transfer")
  expect tab.is_visible("Choose the service that riders leave on.")
  tab.click("Cancel")
  expect tab.count(css(".transfer")) == 2
}

test "a walk that was typed for one pair of platforms isn't saved for another" {
  tab = open_tab("/")
  tab.click("Edit this transfer at Central Station")
  tab.type("Walk, min", "9")
  tab.type("Leaving on", "4 to Harbor")
  expect tab.value("Walk, min") == "4"

  tab.type("Hub", "Market Square")
  fill_in(tab, "12 from Fenside", "7 to Hospital", "5")
  expect tab.value("Walk, min") == "1"
}

test "the transfer that's on the clock is the one that's removed" {
  tab = open_with(small.crossing())
  tab.click(css(".transfers li:last-child button"))
  expect tab.is_visible("Riders walk 3 min and wait 0 to 15 min. A 2 min delay breaks 2 of 4.")
  tab.click("Edit this transfer at Cross")
  tab.click("Remove transfer")
  expect tab.texts(css(".minutes")) == ["14 min"]
}

fn promise_in_form(tab: BrowserTab) -> (Text, Text) {
  tab.click("Edit this transfer at Central")
  typed = (tab.value("Least wait, min"), tab.value("Longest wait, min"))
  tab.click("Cancel")
  typed
}

test "a promise is refused, with the reason, unless it's whole minutes in order" {
  tab = open_with(small.town())
  promise(tab, "9", "8")
  expect tab.texts(css("dialog .alert")) == ["The least wait can't be above the longest."]
  tab.click("Cancel")

  for typed in ["60", "-1", "2.5", "soon"] {
    for (least, longest, side) in [(typed, "", "least"), ("", typed, "longest")] {
      promise(tab, least, longest)
      expect tab.texts(css("dialog .alert"))
        == ["Enter the {side} wait as 0 to 59 whole minutes, or leave it blank."]
      tab.click("Cancel")
    }
  }

  expect promise_in_form(tab) == ("", "")
}

test "a promise is saved as it's typed, can be undone, and outlasts a reload" {
  (least, longest) = each(("2", ""), ("", "0"), ("0", "59"), ("7", "7"), ("", ""))
  tab = open_with(small.town_promising(5, 8))
  promise(tab, least, longest)
  tab.click("Undo")
  expect promise_in_form(tab) == ("5", "8")
  tab.click("Redo")
  tab.reload()
  expect promise_in_form(tab) == (least, longest)
}

test "a promise outlasts a new name for its hub" {
  tab = open_with(small.town_promising(5, 8))
  for (was, name) in [("Central", "Middle"), ("Middle", "Central")] {
    tab.click(role(:button, was))
    enter(tab, "Name of the hub", name)
    expect tab.texts(css(".hub h2")) == [name]
  }

  expect promise_in_form(tab) == ("5", "8")
}

fn walk_warnings(tab: BrowserTab) -> List<Text> {
  tab.texts(css("dialog p")).filter(text => text.contains("changes this walk"))
}

test "a walk that was typed before the services is kept, and the form says what it replaces" {
  tab = open_tab("/")
  tab.click("Add a transfer at Central Station")
  tab.type("Walk, min", "1")
  fill_in(tab, "S1 from Wold End", "23 to Larkfield", "0")
  expect tab.value("Walk, min") == "1"
  expect tab.is_visible("Saving changes this walk from 3 min to 1.")

  (walk, warnings, rider_minutes) = each(("1", 1, "11,172"), ("3", 0, "14,532"))
  tab.type("Walk, min", walk)
  expect walk_warnings(tab).size == warnings
  tab.click("Save transfer")
  expect tab.count(css("dialog")) == 0 and figures(tab)[1] == rider_minutes
}

test "an edit says that it changes the walk just when it has another that could be saved" {
  tab = open_with(small.town())
  tab.click("Edit this transfer at Central")
  expect walk_warnings(tab) == []
  for walk in ["4", "0", "30"] {
    tab.type("Walk, min", walk)
    expect walk_warnings(tab) == ["Saving changes this walk from 3 min to {walk}."]
  }

  for walk in ["3", "", "31", "-1", "4.5"] {
    tab.type("Walk, min", "4")
    tab.type("Walk, min", walk)
    expect walk_warnings(tab) == []
  }
}

test "platforms that have no walk entered have none to replace" {
  tab = open_with(Network { ..small.town(), walks: [] })
  tab.click("Edit this transfer at Central")
  for walk in ["4", "5"] {
    tab.type("Walk, min", walk)
    expect walk_warnings(tab) == []
  }
}

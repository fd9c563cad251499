import random
import test_tabs { BrowserTab, css, open_tab, role }
import ../helpers { enter, figures, open_with, promise }
import ../rules/document
import ../rules/helpers as small
import ../rules/network { Network }
import ../rules/sample

with test_tabs

fn fill_in(tab: BrowserTab, from: Str, to: Str, riders: Str) {
  tab.type("Arriving on", from)
  tab.type("Leaving on", to)
  tab.type("Riders an hour", riders)
}

test "a new transfer takes the walk between its platforms, and counts in the totals" {
  tab = open_with(small.crossing())
  tab.click("Add a transfer at Cross")
  fill_in(tab, "T from South", "B to West", "100")
  expect tab.value("Walk, min") == "3"
  tab.click("Save transfer")

  // The train is in at :12, and the bus leaves at :24.
  expect tab.texts(css(".minutes")) == ["9 min", "14 min", "7.5 min"]
  expect figures(tab)[..3] == ["10.5", "1,890", "3"]
}

test "a change to one transfer's walk is a change for all between those platforms" {
  tab = open_with(small.crossing())
  tab.click("Edit this transfer at Cross")
  expect tab.is_visible("Every transfer between platform Bay and platform Rail has this walk.")
  tab.type("Walk, min", "2")
  tab.click("Save transfer")
  expect tab.texts(css(".minutes")) == ["0 min", "8.5 min"]
}

test "a half-filled or repeated transfer isn't saved" {
  tab = open_with(small.crossing())
  tab.click("Add a transfer at Cross")
  tab.click("Save transfer")
  expect tab.is_visible("Choose the service that riders arrive on.")
  fill_in(tab, "T from North", "B to East", "")
  tab.click("Save transfer")
  expect tab.is_visible("Enter the riders an hour, as 0 to 100,000.")
  tab.type("Riders an hour", "5")
  tab.click("Save transfer")
  expect tab.is_visible("That transfer is already listed. Edit that one instead.")

  // Riders can't change from a line to itself, so this clears the other choice.
  tab.type("Arriving on", "B from West")
  tab.click("Save transfer")
  expect tab.is_visible("Choose the service that riders leave on.")
  tab.click("Cancel")
  expect tab.count(css(".transfer")) == 2
}

test "of several mistakes in a transfer's form, only the first is named, and nothing is saved" {
  tab = open_with(Network { ..small.town(), fleet: 4 })
  tab.click("Edit this transfer at Central")
  tab.type("Walk, min", "31")
  tab.type("Least wait, min", "60")
  for (field, typed, message) in [
    ("Riders an hour", "", "Enter the riders an hour, as 0 to 100,000."),
    ("Riders an hour", "60", "Enter the walk, as 0 to 30 minutes."),
    ("Walk, min", "4", "Enter the least wait as 0 to 59 whole minutes, or leave it blank."),
  ] {
    tab.type(field, typed)
    tab.click("Save transfer")
    expect tab.texts(css("dialog .alert")) == [message]
  }

  tab.click("Cancel")
  expect tab.texts(css(".minutes")) == ["29 min"]
}

test "a walk that was typed for one pair of platforms isn't saved for another" {
  tab = open_tab("/")
  tab.click("Edit this transfer at Central Station")
  tab.type("Walk, min", "9")
  tab.type("Leaving on", "4 to Harbor")
  expect tab.value("Walk, min") == "4"

  tab.type("Hub", "Market Square")
  fill_in(tab, "12 from Fenside", "7 to Hospital", "5")
  expect tab.value("Walk, min") == "1"
}

test "the transfer that's on the clock is the one that's removed" {
  tab = open_with(small.crossing())
  tab.click(css(".transfers li:last-child button"))
  expect tab.is_visible("Riders walk 3 min and wait 0 to 15 min. A 2 min delay breaks 2 of 4.")
  tab.click("Edit this transfer at Cross")
  tab.click("Remove transfer")
  expect tab.texts(css(".minutes")) == ["14 min"]
}

fn promise_in_form(tab: BrowserTab) -> (Text, Text) {
  tab.click("Edit this transfer at Central")
  typed = (tab.value("Least wait, min"), tab.value("Longest wait, min"))
  tab.click("Cancel")
  typed
}

test "a promise is refused, with the reason, unless it's whole minutes in order" {
  tab = open_with(small.town())
  promise(tab, "9", "8")
  expect tab.texts(css("dialog .alert")) == ["The least wait can't be above the longest."]
  tab.click("Cancel")

  for typed in ["60", "-1", "2.5", "soon"] {
    for (least, longest, side) in [(typed, "", "least"), ("", typed, "longest")] {
      promise(tab, least, longest)
      expect tab.texts(css("dialog .alert"))
        == ["Enter the {side} wait as 0 to 59 whole minutes, or leave it blank."]
      tab.click("Cancel")
    }
  }

  expect promise_in_form(tab) == ("", "")
}

test "a promise is saved as it's typed, can be undone, and outlasts a reload" {
  (least, longest) = each(("2", ""), ("", "0"), ("0", "59"), ("7", "7"), ("", ""))
  tab = open_with(small.town_promising(5, 8))
  promise(tab, least, longest)
  tab.click("Undo")
  expect promise_in_form(tab) == ("5", "8")
  tab.click("Redo")
  tab.reload()
  expect promise_in_form(tab) == (least, longest)
}

test "a promise outlasts a new name for its hub" {
  tab = open_with(small.town_promising(5, 8))
  for (was, name) in [("Central", "Middle"), ("Middle", "Central")] {
    tab.click(role(:button, was))
    enter(tab, "Name of the hub", name)
    expect tab.texts(css(".hub h2")) == [name]
  }

  expect promise_in_form(tab) == ("5", "8")
}

fn walk_warnings(tab: BrowserTab) -> List<Text> {
  tab.texts(css("dialog p")).filter(text => text.contains("changes this walk"))
}

test "a walk that was typed before the services is kept, and the form says what it replaces" {
  tab = open_tab("/")
  tab.click("Add a transfer at Central Station")
  tab.type("Walk, min", "1")
  fill_in(tab, "S1 from Wold End", "23 to Larkfield", "0")
  expect tab.value("Walk, min") == "1"
  expect tab.is_visible("Saving changes this walk from 3 min to 1.")

  (walk, warnings, rider_minutes) = each(("1", 1, "11,172"), ("3", 0, "14,532"))
  tab.type("Walk, min", walk)
  expect walk_warnings(tab).size == warnings
  tab.click("Save transfer")
  expect tab.count(css("dialog")) == 0 and figures(tab)[1] == rider_minutes
}

test "an edit says that it changes the walk just when it has another that could be saved" {
  tab = open_with(small.town())
  tab.click("Edit this transfer at Central")
  expect walk_warnings(tab) == []
  for walk in ["4", "0", "30"] {
    tab.type("Walk, min", walk)
    expect walk_warnings(tab) == ["Saving changes this walk from 3 min to {walk}."]
  }

  for walk in ["3", "", "31", "-1", "4.5"] {
    tab.type("Walk, min", "4")
    tab.type("Walk, min", walk)
    expect walk_warnings(tab) == []
  }
}

test "platforms that have no walk entered have none to replace" {
  tab = open_with(Network { ..small.town(), walks: [] })
  tab.click("Edit this transfer at Central")
  for walk in ["4", "5"] {
    tab.type("Walk, min", walk)
    expect walk_warnings(tab) == []
  }
}

fn choose_any(tab: BrowserTab, field: Str, position: Int, edit rng: random.Rng) {
  options = tab.texts(css(".form-body > label:nth-of-type({position}) option"))
  tab.type(field, rng.choice(options.filter(it => it != "Choose…")) else return)
}

fn saved_network(tab: BrowserTab) -> Network {
  document.read(tab.stored(:unsent, "plan") else "").network
}

test "however the form is filled in, a save replaces just the walk that it warned of" {
  set_time_limit(180s)
  var rng = random.new(each(0..6))
  var network = sample.sample_network()
  network.walks = rng.sample(network.walks, network.walks.size - 3)
  tab = open_with(network)
  for _ in 0..10 {
    hub = rng.choice(network.hubs()) else panic("the sample has hubs")
    tab.click(
      if rng.below(2) == 0 { "Add a transfer at {hub}" } else { "Edit this transfer at {hub}" }
    )
    tab.type("Riders an hour", "5")
    for _ in 0..rng.between(1, 8) {
      match rng.below(7) {
        0 => choose_any(tab, "Hub", 1, edit rng)
        1 | 2 => choose_any(tab, "Arriving on", 2, edit rng)
        3 | 4 => choose_any(tab, "Leaving on", 3, edit rng)
        _ => tab.type("Walk, min", "{rng.below(6)}")
      }
    }

    (before, warned) = (saved_network(tab), walk_warnings(tab))
    tab.click("Save transfer")
    if tab.is_visible("Cancel") {
      tab.click("Cancel")
      expect saved_network(tab) == before
      continue
    }

    after = saved_network(tab)
    expect warned == before.walks.filter(walk => not after.walks.has(walk)).map(walk => {
      "Saving changes this walk from {walk.minutes} min to {after.walk_time(walk.path)}."
    })
  }
}

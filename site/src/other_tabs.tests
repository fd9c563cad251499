import test_tabs { css, open_tab, role, wait }
import ./helpers { choose, enter, open_with, plan_text, start_over }
import ./rules/document
import ./rules/helpers as small
import ./rules/limits
import ./rules/network { Network }

with test_tabs

test "another tab's change ends a search here, and can't be undone from here" {
  first = open_with(small.crossing())
  start_over(first, "Open the sample city")
  second = open_tab("/")
  first.click("Find better times")
  choose(second, "Start a new network")
  wait(5s)
  expect first.count(css(".hub")) == 0 and second.count(css(".hub")) == 0
  expect first.is_disabled("Undo")
}

test "a form that was left open doesn't put back what another tab has corrected" {
  (first, second) = (open_with(small.crossing()), open_tab("/"))
  for tab in [first, second] {
    tab.click("Tune B")
    tab.click("Edit line")
  }

  second.type("Least turnaround, min", "9")
  second.click("Save line")
  first.type("Name or number", "B2")
  first.click("Save line")
  expect second.texts(css(".layover"))[0] == "Stands 12 min at East, needs 9"

  // Her own typing isn't lost either.
  expect first.has_text(css("dialog .alert"), "The network has changed")
  first.click("Save line")
  expect second.is_visible("Tune B2")
}

test "removing a transfer warns once of another tab's change, and then keeps that change" {
  (first, second) = (open_with(Network { ..small.town(), fleet: 4 }), open_tab("/"))
  first.click("Edit this transfer at Central")
  enter(second, "Buses in the fleet", "5")
  first.click("Remove transfer")
  expect first.has_text(css("dialog .alert"), "The network has changed")
  expect first.count(css(".transfer")) == 1

  first.click("Remove transfer")
  expect first.count(css("dialog, .transfer")) == 0 and first.value("Buses in the fleet") == "5"
}

test "renaming a hub keeps another tab's change, and so gives no warning" {
  (first, second) = (open_with(Network { ..small.town(), fleet: 4 }), open_tab("/"))
  first.click(role(:button, "Central"))
  enter(second, "Buses in the fleet", "5")
  first.type("Name of the hub", "Middle")
  first.click("Rename")
  expect first.texts(css(".hub h2")) == ["Middle"] and first.count(css("dialog, .alert")) == 0
  expect first.value("Buses in the fleet") == "5"
}

test "a tab that was frozen while another saved doesn't erase that when it wakes" {
  tab = open_with(small.crossing())
  newer = plan_text(Network { ..small.crossing(), fleet: 50 })
  tab.store(:unsent, "plan", newer, is_heard: false)
  tab.click("Pin B")
  expect tab.value("Buses in the fleet") == "50"
  expect tab.has_text(css(".toasts"), "Another tab has changed the plan")
}

// The last press of each saves something.
const ways_to_save: List<List<Text>> = [
  ["Pin B"],
  [css(".search")],
  ["Tune B", "Later whole line"],
  ["Tune B", "Later whole line", "More", "Discard the proposal"],
  ["Tune B", "Later whole line", "Back to today's times"],
  ["Pin B", "Undo"],
  ["Pin B", "Undo", "Redo"],
  ["Tune B", "Edit line", "Save line"],
  ["Tune B", "Edit line", "Remove line"],
  ["Edit this transfer at Cross", "Save transfer"],
  ["Edit this transfer at Cross", "Remove transfer"],
]

test "no press erases what another tab has just saved, whether or not this one has heard" {
  set_time_limit(180s)
  (presses, is_heard) = (ways_to_save[each(0..ways_to_save.size)], each(true, false))
  var newer = Network { ..small.crossing(), fleet: 50 }
  newer.lines[1].turnaround = 9
  newer.transfers[1].riders = 77
  newer.walks[0].minutes = 8

  tab = open_with(small.crossing())
  for at, press in presses {
    if at == presses.size - 1 {
      proposal = limits.leanest_timetable(newer)
      tab.store(:unsent, "plan", plan_text(newer, proposal: proposal), is_heard: is_heard)
    }

    // A tab that has heard has nothing left to undo or redo.
    if not (press is "Undo" | "Redo" and tab.is_disabled(press)) { tab.click(press) }
  }

  wait(5s)
  var saved = document.read(tab.stored(:unsent, "plan") else "").network
  saved.lines[1].pin = none
  expect saved == newer

  // She may give up proposed times that she can see. Nothing that was refused is said to be done.
  gives_up = presses.has("Discard the proposal") or presses.has("Back to today's times")
  expect tab.is_visible("Take it back") == (is_heard and gives_up)
}

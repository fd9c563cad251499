import test_tabs { css, open_tab, wait }
import ./helpers { open_with, plan_text }
import ./rules/helpers as small
import ./rules/network { Network }

with test_tabs

test "a form that was left open doesn't put back what another tab has corrected" {
  (first, second) = (open_with(small.crossing()), open_tab("/"))
  for tab in [first, second] {
    tab.click("Tune B")
    tab.click("Edit line")
  }

  second.type("Least turnaround, min", "9")
  second.click("Save line")
  first.type("Name or number", "B2")
  first.click("Save line")
  expect second.texts(css(".layover"))[0] == "Stands 12 min at East, needs 9"

  // Her own typing isn't lost either.
  expect first.has_text(css("dialog .alert"), "The network has changed")
  first.click("Save line")
  expect second.is_visible("Tune B2")
}

test "a tab that was frozen while another saved doesn't erase that when it wakes" {
  tab = open_with(small.crossing())
  newer = plan_text(Network { ..small.crossing(), fleet: 50 })
  tab.store(:unsent, "plan", newer, is_heard: false)
  tab.click("Pin B")
  expect tab.value("Buses in the fleet") == "50"
  expect tab.has_text(css(".toasts"), "Another tab has changed the plan")
}

// The last press of each saves something.
const ways_to_save: List<List<Text>> = [
  ["Pin B"],
  [css(".search")],
  ["Tune B", "Later whole line"],
  ["Tune B", "Later whole line", "More", "Discard the proposal"],
  ["Tune B", "Later whole line", "Back to today's times"],
  ["Pin B", "Undo"],
  ["Pin B", "Undo", "Redo"],
  ["Tune B", "Edit line", "Save line"],
  ["Tune B", "Edit line", "Remove line"],
  ["Edit this transfer at Cross", "Save transfer"],
  ["Edit this transfer at Cross", "Remove transfer"],
]

test "no press erases what another tab has just saved, whether or not this one has heard" {
  set_time_limit(180s)
  (presses, is_heard) = (ways_to_save[each(0..ways_to_save.size)], each(true, false))
  var newer = Network { ..small.crossing(), fleet: 50 }
  newer.lines[1].turnaround = 9
  newer.transfers[1].riders = 77
  newer.walks[0].minutes = 8

  tab = open_with(small.crossing())
  for at, press in presses {
    if at == presses.size - 1 {
      proposal = limits.leanest_timetable(newer)
      tab.store(:unsent, "plan", plan_text(newer, proposal: proposal), is_heard: is_heard)
    }

    // A tab that has heard has nothing left to undo or redo.
    if not (press is "Undo" | "Redo" and tab.is_disabled(press)) { tab.click(press) }
  }

  wait(5s)
  var saved = document.read(tab.stored(:unsent, "plan") else "").network
  saved.lines[1].pin = none
  expect saved == newer

  // She may give up proposed times that she can see. Nothing that was refused is said to be done.
  gives_up = presses.has("Discard the proposal") or presses.has("Back to today's times")
  expect tab.is_visible("Take it back") == (is_heard and gives_up)
}

test "the browser asks before a reload just when that would change the plan that's shown" {
  set_time_limit(180s)
  tab = open_tab("/")
  tab.set_storage_full(each(false, true))
  tab.click(each("Find better times", "Pin 4"))
  wait(each(30ms, 10s))

  starts_and_pins = css(".start, .pin[aria-pressed=true]")
  shown = tab.texts(starts_and_pins)
  tab.reload()
  expect tab.browser_messages().has("Leave site?") == (tab.texts(starts_and_pins) != shown)
}

// A test can't kill its browser, so this looks in the one area that outlasts that.
test "her next change saves a plan where a crash can't undo it, even one from an earlier version" {
  tab = open_tab("/")
  tab.store(:local, "plan", plan_text(small.crossing()))
  tab.reload()
  tab.click("Pin B")
  expect document.read_saved(tab.stored(:unsent, "plan") else "")?.network.name == "Crossing"
  tab.reload()
  expect tab.attribute("Pin B", "aria-pressed") == "true"
}

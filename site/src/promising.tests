// What the page says when an edit, a pin or a discard breaks a promise.
import test_tabs { css }
import ./helpers {
  breaks_the_promise, choose, open_with, open_with_bus_at, promise, promise_notes, search, starts,
}
import ./rules/helpers as small

with test_tabs

test "a longer walk breaks a promise, which is named, and the next search keeps it again" {
  tab = open_with(small.town_promising(5, 8))
  search(tab)
  tab.click("Edit this transfer at Central")
  tab.type("Walk, min", "4")
  tab.click("Save transfer")
  expect starts(tab)[0] == ":24" and tab.is_visible(breaks_the_promise)
  expect promise_notes(tab) == ["Promised 5 to 8 min: broken", "The wait that counts is 4 min."]

  search(tab)
  expect starts(tab)[0] == ":23" and tab.texts(css(".minutes b")) == ["5 min"]
}

test "a pin, a discard or a line's edit goes ahead, and names just the promise that it breaks" {
  // Of these, the promise to Q is broken all along.
  tab = open_with_bus_at(
    24,
    small.with_train_q(small.town_promising(5, 8), 0, small.promised(0, 0)),
  )
  match each("pin", "discard", "line") {
    "pin" => {
      tab.click("Pin 1")
      expect tab.is_visible(breaks_the_promise)
    }
    "discard" => {
      choose(tab, "Discard the proposal")
      expect tab.is_visible("Discarded the proposal. {breaks_the_promise}")
    }
    else => {
      for press in ["Tune 1", "Edit line"] { tab.click(press) }
      tab.type("Minutes out from stop 1", "11")
      tab.click("Save line")
      expect tab.is_visible(breaks_the_promise)
    }
  }

  expect promise_notes(tab)[0] == "Promised 5 to 8 min: broken"
  tab.click("Take it back")
  expect promise_notes(tab)[0] == "Promised 5 to 8 min: kept"
}

test "with no proposal, an edit names each promise that it breaks at today's times" {
  tab = open_with(small.with_train_q(small.town_promising(29, 29), 0, small.promised(14, 14)))
  tab.click("Edit this transfer at Central")
  tab.type("Walk, min", "4")
  tab.click("Save transfer")
  expect tab.is_visible(
    "That breaks the promises for 1 from West → R to East at Central and 1 from West → Q to South at Central."
  )
}

test "a new promise that's broken costs nothing, and isn't said to have been kept" {
  tab = open_with_bus_at(24, small.town())
  promise(tab, "30", "")
  expect starts(tab)[0] == ":24" and not tab.is_visible(breaks_the_promise)
  promise(tab, "5", "")
  promise(tab, "6", "")
  expect starts(tab)[0] == ":24" and tab.is_visible(breaks_the_promise)
}

test "pinning the trains and school services names a promise that it breaks" {
  var network = small.town_promising(5, 8)
  network.lines[0].kind = :school
  tab = open_with_bus_at(24, network)
  tab.click("Pin trains and school services, and search again")
  expect tab.is_visible("{breaks_the_promise} The search will try to mend that.")
}

import test_tabs { BrowserTab, css, wait }
import ./helpers { enter, figures, open_with, open_with_bus_at, promise_notes, search, starts }
import ./rules/helpers as small
import ./rules/network { Network }

with test_tabs

const dial = css(".dial")

// The bus has the inner of the crossing's two rings, and the train the outer.
const bus_radius = 97.0
const train_radius = 123.0

fn point_at_minute(tab: BrowserTab, minute: Int, radius: F64) {
  angle = F64(minute * 6).to_radians()
  tab.point_at(dial, radius * angle.sin(), -radius * angle.cos())
}

fn turn(tab: BrowserTab, radius: F64, from: Int, to: Int) {
  point_at_minute(tab, from, radius)
  tab.pointer_down()
  for minute in from + 1..=to { point_at_minute(tab, minute, radius) }
}

test "a hold and an earlier return change every figure as worked out by hand" {
  tab = open_with(small.crossing())
  tab.click("Tune B")
  for _ in 0..2 { tab.click("Longer hold out at Cross") }
  for _ in 0..4 { tab.click("Earlier start back") }

  expect starts(tab) == [":18", ":04", ":10", ":14"]
  expect tab.texts(css(".summary .was")) == ["12.4", "990", "1", "3"]
  expect figures(tab) == ["3.6", "290", "1", "1", "1", "3"]
  expect tab.is_visible("an hour, plus 20 held aboard")
  expect tab.texts(css(".minutes b")) == ["1 min", "11.5 min"]
  expect tab.texts(css(".minutes .change")) == ["gains 13", "loses 4"]
  expect tab.texts(css(".story dd")) == [":28 :58", ":02 :17 :32 :47"]
  expect tab.is_visible("Riders walk 3 min and wait 1 min. A 2 min delay breaks 2 of 2.")
  expect tab.texts(css(".layover"))
    == ["Stands 6 min at East, needs 3", "Stands 14 min at West, needs 3"]

  enter(tab, "Small delay, min", "5")
  expect figures(tab)[4] == "2" and tab.count(css(".transfer .fragile")) == 2
}

test "a step that needs a bus, a train or too long a hold is refused, and says why" {
  var network = small.crossing()
  network.lines[1].today.back.start = 9
  network.lines[0].today.back.start = 11
  network.fleet = 2
  network.max_hold = 1
  tab = open_with(network)
  tab.click("Tune B")
  tab.click("Earlier start back")
  expect tab.is_visible("That would need 3 buses, and the fleet is 2.")
  tab.click("Shorter hold back at Cross")
  expect tab.is_visible("A hold there has to be from 0 to 1 min.")
  tab.click("Tune T")
  tab.click("Earlier start back")
  expect tab.is_visible("T would need another train.")
  expect tab.is_disabled("Proposed")
}

test "turning a ring over the top of the hour moves its line, as one step to undo" {
  tab = open_with(small.crossing())
  turn(tab, bus_radius, 58, 61)
  tab.pointer_up()
  expect starts(tab) == [":18", ":04", ":13", ":06"]
  expect tab.texts(css(".wait-figure")) == ["2"]
  tab.click("Undo")
  expect starts(tab) == [":18", ":04", ":10", ":03"] and tab.texts(css(".hub h2")) == ["Cross"]
}

test "a drag that starts a proposal shows it, though she had last chosen today" {
  tab = open_with(small.crossing())
  for press in ["Tune B", "Later whole line", "Today", "Undo"] { tab.click(press) }
  turn(tab, bus_radius, 10, 11)
  expect tab.attribute("Proposed", "aria-pressed") == "true"
}

test "Escape ends a drag with nothing changed, and a pinned ring doesn't turn" {
  tab = open_with(small.crossing())
  turn(tab, train_radius, 10, 12)
  expect starts(tab)[0] == ":20"
  tab.press("escape")
  point_at_minute(tab, 14, train_radius)
  tab.pointer_up()
  expect starts(tab)[0] == ":18" and tab.is_disabled("Proposed")

  tab.click("Pin T")
  turn(tab, train_radius, 10, 12)
  tab.pointer_up()
  expect starts(tab)[0] == ":18" and tab.is_visible("T is pinned. Unpin it to move it.")
}

test "a later return saves a bus and a risk, and costs one transfer some minutes" {
  tab = open_with(small.crossing())
  tab.click("Tune B")
  for _ in 0..6 { tab.click("Later start back") }
  tab.click("Longer hold back at Cross")

  // The bus is back at the Cross at :00, :15, :30 and :45, for trains at :12 and :42.
  expect tab.texts(css(".summary .was")) == ["12.4", "990", "1", "3"]
  expect figures(tab) == ["14.6", "1,170", "0", "1", "0", "2"]
  expect tab.is_visible("and 1 the same")
  expect tab.texts(css(".ends > *")) == ["North → East", "60 riders", "East → North", "20 riders"]
  expect tab.is_visible("Every 15 min · 2 buses, was 3") and tab.is_visible("held 1 min")
  expect tab.texts(css(".stepper output"))[1..] == [":10", "0 min", ":09", "1 min"]
}

test "with today shown beside a proposal, each transfer has today's wait and risk" {
  tab = open_with(small.crossing())
  tab.click("Tune B")
  tab.click("Later whole line")
  at_risk = css(".transfer:has(.fragile) small")
  expect tab.texts(css(".minutes b")) == ["0 min", "21.5 min"]
    and tab.texts(at_risk) == ["60 riders"]

  tab.click("Today")
  expect tab.texts(css(".minutes")) == ["14 min", "7.5 min"] and tab.texts(at_risk) == ["20 riders"]
}

test "a hold that isn't at a hub is listed with no buttons, and only Edit line changes it" {
  tab = open_with(small.town())
  search(tab)
  tab.click("Tune 1")
  expect tab.texts(css(".stepper.hold > *")) == ["Held at Depot", "4 min"]
  expect tab.count(css(".stepper.hold button")) == 0

  tab.click("Edit line")
  tab.type("Hold out at stop 2", "2")
  tab.click("Save line")
  expect tab.texts(css(".stepper output"))[1..] == [":27", "2 min", ":05"]
  expect tab.texts(css(".minutes b")) == ["4 min"]
}

const refusal = "That would break the promise for 1 from West → R to East at Central."

fn shown_wait(tab: BrowserTab) -> Text { tab.texts(css(".minutes b"))[0] }

test "a step that would break a kept promise is refused, and names the transfer" {
  (later, earlier) =
    each(("Later whole line", "Earlier whole line"), ("Later start out", "Earlier start out"))
  tab = open_with_bus_at(24, small.town_promising(5, 8))
  for press in ["Tune 1", later] { tab.click(press) }
  expect tab.is_visible(refusal) and shown_wait(tab) == "5 min"

  wait(20s)
  for minutes in 6..=8 {
    tab.click(earlier)
    expect shown_wait(tab) == "{minutes} min" and not tab.is_visible(refusal)
  }

  tab.click(earlier)
  expect tab.is_visible(refusal) and shown_wait(tab) == "8 min"
}

test "a first step is judged with the pinned lines at their pins" {
  var network = small.town()
  network.lines[1].pin = network.lines[1].shifted(network.lines[1].today, -1)
  network.transfers[0].promise = each(small.promised(28, 28), small.promised(29, 29))
  tab = open_with(network)
  for press in ["Tune 1", "Later whole line"] { tab.click(press) }

  // Riders wait 29 today, 28 with R at its pin, and 27 after the step.
  expect tab.is_visible(refusal) == (network.transfers[0].promise.least == 28)
  expect shown_wait(tab) == if tab.is_visible(refusal) { "29 min" } else { "27 min" }
}

test "a step owes nothing to times that don't fit the fleet" {
  // Today's buses miss their trips back by a minute, so it needs four.
  fleet = each(3, 4)
  var network = Network { ..small.town_promising(29, 29), fleet }
  network.lines[0].today.back.start = 2
  tab = open_with(network)
  for press in ["Tune 1", "Earlier start out"] { tab.click(press) }
  expect shown_wait(tab) == if fleet == 3 { "0 min" } else { "29 min" }
}

// Town's bus has the outer ring.
const town_bus_radius = 123.0

test "a drag that would break a kept promise changes nothing, but she can drag back" {
  tab = open_with_bus_at(21, small.town_promising(5, 8))
  turn(tab, town_bus_radius, 10, 16)
  expect tab.count(css(".toasts *", text: refusal)) == 1 and shown_wait(tab) == "8 min"

  is_dragged_back = each(true, false)
  if is_dragged_back { point_at_minute(tab, 13, town_bus_radius) }
  tab.pointer_up()
  tab.reload()
  expect tab.browser_messages().is_empty()
  expect shown_wait(tab) == if is_dragged_back { "5 min" } else { "8 min" }
}

test "a drag may pass through times that keep a promise which was broken where it began" {
  tab = open_with_bus_at(19, small.town_promising(5, 8))
  turn(tab, town_bus_radius, 10, 14)
  expect promise_notes(tab) == ["Promised 5 to 8 min: kept"]
  point_at_minute(tab, 17, town_bus_radius)
  tab.pointer_up()
  expect shown_wait(tab) == "3 min" and not tab.is_visible(refusal)
}

test "a drag may pass through times that break a promise, to others that keep it" {
  var network = small.town_promising(5, 6)
  network.lines[1].headway = 10
  tab = open_with_bus_at(4, network)
  turn(tab, town_bus_radius, 10, 19)
  tab.pointer_up()
  expect starts(tab)[0] == ":13" and promise_notes(tab) == ["Promised 5 to 6 min: kept"]
  tab.click("Undo")
  expect starts(tab)[0] == ":04"
}

test "a drag goes on from where an undo in the middle of it leaves the ring" {
  tab = open_with(small.crossing())
  turn(tab, bus_radius, 10, 13)
  tab.press("ctrl+z")
  point_at_minute(tab, 14, bus_radius)
  tab.pointer_up()
  expect starts(tab)[2..] == [":11", ":04"]
}

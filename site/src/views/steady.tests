// Whatever a change does to the rest of the page, what she's making it with stays where it is.
import random
import test_tabs { BoundingBox, BrowserTab, css, open_tab, role, wait }
import ../helpers { encloses, open_with, search, starts }
import ../rules/helpers as small
import ../rules/network { Network }
import ../rules/sample

with test_tabs

// The side bar goes below the clocks under 896. The tallest has nothing to scroll.
const windows = [(360, 640), (700, 900), (895, 700), (896, 700), (1024, 768), (1920, 2400)]

// The page's own steps follow an element that has moved, as her hand wouldn't. These go by the
// window.
fn point_in_window(tab: BrowserTab, x: F64, y: F64) {
  page = tab.bounding_box(css(".app"))
  tab.point_at(css(".app"), x - page.x, y - page.y)
}

fn click_where_it_was(tab: BrowserTab, button: BoundingBox) {
  point_in_window(tab, button.x + button.width / 2.0, button.y + button.height / 2.0)
  tab.pointer_down()
  tab.pointer_up()
}

// The radius is in the clock's own units, of which it's 344 across.
fn point_where_it_was(tab: BrowserTab, clock: BoundingBox, minute: F64, radius: F64) {
  (angle, reach) = ((minute * 6.0).to_radians(), radius * clock.width / 344.0)
  point_in_window(
    tab,
    clock.x + clock.width / 2.0 + reach * angle.sin(),
    clock.y + clock.height / 2.0 - reach * angle.cos(),
  )
}

fn is_same_place(now: BoundingBox, before: BoundingBox) -> Bool {
  encloses(now, before) and encloses(before, now)
}

fn click_three_times(tab: BrowserTab, button: Str) {
  place = tab.bounding_box(button)
  for _ in 0..3 { click_where_it_was(tab, place) }
}

// The open line's starts and holds, out and then back.
fn stepped(tab: BrowserTab) -> List<Text> { tab.texts(css(".stepper output"))[1..] }

test "three clicks in one place all lengthen the same hold" {
  set_time_limit(120s)
  tab = open_tab("/")
  tab.resize(each(1024, 1280, 1920), 768)
  for press in ["Tune 4", "Later whole line"] { tab.click(press) }
  click_three_times(tab, "Longer hold out at Market Square")
  expect stepped(tab) == [":04", "0 min", "3 min", ":08", "0 min", "0 min"]
}

test "three clicks in one place all reach the button that starts a proposal" {
  set_time_limit(120s)
  (button, back) = each(("Later start out", ":05"), ("Later whole line", ":08"))
  tab = open_with(Network { ..small.town(), fleet: 4 })
  tab.resize(each(1024, 1280, 1920), 768)
  tab.click("Tune 1")
  click_three_times(tab, button)
  expect stepped(tab) == [":03", "4 min", back]
}

test "in a narrower window, a slow drag moves a train by the minutes that the pointer went" {
  set_time_limit(120s)
  (minutes, out, back) = each((1, ":05", ":21"), (2, ":06", ":22"))
  tab = open_tab("/")
  tab.resize(1024, 768)
  central = role(:img, "Clock at Central Station")
  clock = tab.bounding_box(central)
  point_where_it_was(tab, clock, 15.0, 125.0)
  tab.pointer_down()
  for fifths in 1..=minutes * 5 {
    point_where_it_was(tab, clock, 15.0 + F64(fifths) / 5.0, 125.0)
    expect is_same_place(tab.bounding_box(central), clock)
  }

  tab.pointer_up()
  tab.reload()
  expect starts(tab)[..2] == [out, back]
}

// In a narrow window, one may cover the next button.
fn let_toasts_go() { wait(20s) }

// The sample, with more for a first move to change. The train goes to its pin, and promises that
// are broken today may come to be kept.
fn open_busy_sample() -> BrowserTab {
  var network = Network { ..sample.sample_network(), fleet: 30 }
  network.lines[0].pin = network.lines[0].shifted(network.lines[0].today, 1)
  for at in [2, 6, 9, 15] { network.transfers[at].promise = small.promised(12, 13) }
  tab = open_with(network)
  tab.set_frame_rate(4)
  let_toasts_go()
  tab
}

fn expect_to_stay(tab: BrowserTab, button: Str, clicks: Int) {
  tab.hover(button)
  before = tab.bounding_box(button)
  for _ in 0..clicks {
    click_where_it_was(tab, before)
    expect is_same_place(tab.bounding_box(button), before)
  }

  let_toasts_go()
  expect is_same_place(tab.bounding_box(button), before)
}

test "in any window, a step's button stays under the pointer as the proposal comes and goes" {
  set_time_limit(180s)
  (width, height) = windows[each(0..windows.size)]
  var rng = random.new(width)
  tab = open_busy_sample()
  tab.resize(width, height)
  for line in rng.sample(["4", "7", "12", "31", "90"], 2) {
    tab.click("Tune {line}")
    row = rng.between(1, tab.count(css(".stepper:has(button)")))
    for (side, clicks) in [("last", 2), ("first", 3)] {
      expect_to_stay(tab, css(".stepper:nth-of-type({row}) button:{side}-of-type"), clicks)
    }

    tab.click("More")
    if tab.is_enabled("Discard the proposal") {
      tab.click("Discard the proposal")
    } else {
      tab.press("escape")
    }

    let_toasts_go()
  }
}

test "a step's button stays when the step ends a search" {
  set_time_limit(180s)
  tab = open_busy_sample()
  tab.resize(each(360, 1024), 768)
  tab.click("Tune 31")
  tab.click("Find better times")
  wait(30ms)
  expect tab.is_visible("Stop searching")
  expect_to_stay(tab, "Later whole line", 1)
}

test "in any window, a clock stays under the pointer for as long as a ring is dragged" {
  set_time_limit(180s)
  (width, height) = windows[each(0..windows.size)]
  var rng = random.new(width)
  tab = open_busy_sample()
  tab.resize(width, height)

  // The second drag sets out from a proposal, which an undo takes away in the middle of it.
  for (hub, key) in [("Market Square", "escape"), ("Northgate", "ctrl+z")] {
    dial = role(:img, "Clock at {hub}")
    tab.hover(dial)
    (clock, began) = (tab.bounding_box(dial), rng.below(60))

    // Each of these hubs has four rings, and the outermost may be the pinned train's.
    radius = 125.0 - 21.5 * F64(rng.between(1, 3))
    point_where_it_was(tab, clock, F64(began), radius)
    tab.pointer_down()
    for minutes in [1, 2, 0, -1, -2] {
      point_where_it_was(tab, clock, F64(began + minutes), radius)
      expect is_same_place(tab.bounding_box(dial), clock)
    }

    for _ in 0..2 { tab.press(key) }
    expect is_same_place(tab.bounding_box(dial), clock)
    tab.pointer_up()
    let_toasts_go()
    for press in ["Tune 23", "Later whole line", "Tune 23"] { tab.click(press) }
  }
}

// Presses the arrow in a number field that steps it down, and says whether the field stayed.
fn stays_when_stepped_down(tab: BrowserTab, field: Str) -> Bool {
  tab.hover(field)
  (before, number) =
    (tab.bounding_box(field), tab.value(field).to_int() else panic("it's a number"))
  tab.point_at(field, before.width - 18.0, before.height / 2.0 + 4.0)
  tab.pointer_down()
  tab.pointer_up()
  expect tab.value(field) == "{number - 1}"
  is_same_place(tab.bounding_box(field), before)
}

test "a limit's arrows stay under the pointer when they cost her the proposal" {
  set_time_limit(180s)
  tab = open_tab("/")
  tab.resize(each(700, 1280), 1200)
  tab.type("Buses in the fleet", "20")
  search(tab)
  expect stays_when_stepped_down(tab, "Buses in the fleet") and tab.is_disabled("Proposed")
}

test "a walk's arrows stay under the pointer when they break a promise" {
  set_time_limit(180s)
  tab = open_with(small.town_promising(29, 29))
  tab.resize(each(700, 1024), 1200)
  tab.click("Walks")
  expect stays_when_stepped_down(tab, css(".walk input"))
  expect tab.has_text(css(".advice"), "1 promise is broken")
}

test "in a transfer's form, a walk's arrows stay as its warning comes, and that's in view" {
  set_time_limit(180s)
  (width, height) = each((320, 640), (740, 360), (1280, 900))
  var network = small.town()
  network.walks[0].minutes = 30
  tab = open_with(network)
  let_toasts_go()
  tab.resize(width, height)
  tab.click("Edit this transfer at Central")
  expect stays_when_stepped_down(tab, "Walk, min")

  tab.focus("Hub")
  expect tab.texts(css("dialog p.warning")) == ["Saving changes this walk from 30 min to 29."]
  warning = tab.bounding_box(css("dialog p.warning"))
  expect encloses(tab.bounding_box(css("dialog")), warning)
  expect not warning.overlaps(tab.bounding_box(css(".form-body")))
}

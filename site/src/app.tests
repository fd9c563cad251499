import test_tabs { BrowserTab, css, open_tab, role, wait }
import ./helpers { average_wait, choose, encloses, enter, figures, open_with, search }
import ./rules/helpers as small
import ./rules/sample

with test_tabs

test "a first visit shows the sample's hubs, each with its busiest transfer" {
  tab = open_tab("/")
  expect tab.texts(css(".hub h2")) == ["Central Station", "Northgate", "Market Square"]

  // The S1 leaves the Airport at :04 and takes 14 minutes.
  expect tab.texts(css(`[aria-label="Central Station"] .story dd`)) == [":18 :48", ":20 :50"]
  expect tab.is_visible("Riders walk 3 min, miss one by 1 min and wait 29 min.")
}

test "README.md's example gives the figures that it says" {
  set_time_limit(120s)
  tab = open_tab("/")
  expect figures(tab) == ["14.4", "14,532", "18", "3", "22"]

  for press in ["Tune 23", "Later start out"] { tab.click(press) }
  expect figures(tab)[1] == "11,748"
  expect tab.texts(css(".transfer:has(.fragile) .minutes b"))[0] == "0 min"
  expect tab.is_visible("Riders walk 3 min and wait 0 min. A 2 min delay breaks 2 of 2.")
  tab.click("Back to today's times")
  expect figures(tab) == ["14.4", "14,532", "18", "3", "22"]

  search(tab)
  expect 3.4 <= average_wait(tab) <= 4.4
  tab.click("Pin trains and school services, and search again")
  wait(10s)
  expect 5.2 <= average_wait(tab) <= 5.8 and figures(tab).last() == "22"
}

fn add_line(tab: BrowserTab, name: Str, from: Str, to: Str, minutes: Str) {
  tab.click("Add a line")
  tab.type("Name or number", name)
  tab.type("Stop 1", from)
  tab.type("Stop 2", to)
  tab.type("Minutes out from stop 1", minutes)
  tab.click("Save line")
}

test "a planner enters her own network from nothing, and has it tuned" {
  set_time_limit(120s)
  tab = open_tab("/")
  choose(tab, "Start a new network")
  expect tab.is_visible("Start with your lines") and tab.is_disabled("Find better times")
  enter(tab, "Name of the network", "Two lines")
  add_line(tab, "1", "Farm", "Square", "14")
  expect tab.is_visible("No two lines meet yet")
  add_line(tab, "2", "Square", "Dock", "9")
  expect tab.has_text(css(".advice"), "needs 6 buses, but the fleet is 0")
  enter(tab, "Buses in the fleet", "6")
  expect tab.has_text(css(".advice"), "Add the transfers")

  tab.click("Add a transfer at Square")
  tab.type("Arriving on", "1 from Farm")
  tab.type("Leaving on", "2 to Dock")
  tab.type("Riders an hour", "40")
  tab.type("Walk, min", "2")
  tab.click("Save transfer")
  expect figures(tab) == ["14.0", "560", "1", "0", "6"]

  // Two minutes in hand cost less than a missed bus on one trip in four.
  search(tab)
  expect tab.texts(css(".minutes b")) == ["2 min"]
  tab.type("Expect it on", "No trips")
  search(tab)
  tab.reload()
  expect tab.texts(css(".minutes b")) == ["0 min"]
  expect tab.value("Name of the network") == "Two lines"
}

test "every view fits a phone" {
  set_time_limit(120s)
  tab = open_tab("/")
  tab.resize(360, 740)
  search(tab)
  for view_name in ["Transfers", "Timetable", "Walks", "Clocks"] {
    tab.click(role(:tab, view_name))
    expect not tab.overflows_horizontally(css("html"))
  }

  tab.click("Tune 7")
  tab.click("Edit line")
  expect not tab.overflows_horizontally(css("dialog"))
}

// The sample, with a proposal that moves this many of its lines, which are made school services.
fn open_with_moved_services(count: Int) -> BrowserTab {
  var network = sample.sample_network(), proposal = network.lines.map(line => line.today)
  network.fleet = 99
  for at in 0..count {
    edit line = network.lines[at]
    (line.name, line.kind) = ("School run {line.name}", :school)
    proposal[at] = line.shifted(line.today, 1)
  }

  open_with(network, proposal: proposal)
}

test "the advice's box encloses its button when it names five services" {
  tab = open_with_moved_services(5)
  tab.resize(1280, 800)
  expect encloses(tab.bounding_box(css(".advice")), tab.bounding_box(css(".advice button")))
}

test "at any width, each part of the page encloses all that's in it" {
  set_time_limit(180s)
  tab = open_with_moved_services(each(1, 7))
  for width in [320, 600, 895, 896, 1024, 1280, 1920] {
    tab.resize(width, 600)
    for part in ["main > *", "aside > *"] {
      boxes = tab.bounding_boxes(css(part))
      for inner in tab.bounding_boxes(css("{part} > *")) {
        expect boxes.any(box => encloses(box, inner))
      }
    }
  }
}

test "pressing and typing at random never breaks the page" {
  set_time_limit(180s)
  tab = open_with(small.crossing())
  tab.run_random_steps(120)
}

test "pressing and typing at random never breaks a page that has promises" {
  set_time_limit(180s)
  tab = open_with(small.with_train_q(small.town_promising(5, 8), 10, small.promised(2, 14)))
  tab.run_random_steps(80)
}

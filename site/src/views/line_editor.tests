import test_tabs { BrowserTab, css, open_tab }
import ../helpers { choose, encloses, figures, open_with, search, starts }
import ../rules/document
import ../rules/helpers as small
import ../rules/sample

with test_tabs

fn open_editor(tab: BrowserTab, name: Str) {
  tab.click("Tune {name}")
  tab.click("Edit line")
}

test "a new line meets the others wherever it names the same place" {
  tab = open_with(small.crossing())
  tab.click("Add a line")
  tab.type("Name or number", "9")
  tab.type("Runs every", "10 min")
  tab.type("Stop 1", "east")
  tab.type("Stop 2", "Pier")
  tab.click("Save line")
  expect tab.is_visible("Enter the running time from East to Pier, as 1 to 240 minutes.")

  tab.type("Minutes out from stop 1", "12")
  tab.type("Leaves the first stop at minute", "23")
  expect tab.is_visible("A round trip takes 40 min with its layovers, and needs 4 buses.")
  tab.click("Save line")
  expect tab.texts(css(".hub h2")) == ["Cross", "East"]
  expect starts(tab)[4..] == [":03", ":00"] and figures(tab).last() == "7"
}

test "a longer running time changes the waits, and takes a proposal that it breaks" {
  tab = open_with(small.crossing())
  search(tab)
  open_editor(tab, "B")
  tab.type("Minutes out from stop 1", "36")
  tab.click("Save line")
  expect tab.is_visible("The proposal no longer fits the fleet, so search again.")
  expect tab.texts(css(".minutes"))[0] == "0 min" and figures(tab).last() == "5"
}

test "taking a hub off a line says what went with it, and can be taken back" {
  tab = open_with(small.crossing())
  open_editor(tab, "B")
  tab.click("Remove stop 2")
  expect tab.value("Minutes out from stop 1") == "11" and tab.is_disabled("Remove stop 1")
  tab.click("Save line")
  expect tab.is_visible("Removed 2 transfers that the line no longer serves.")
  tab.click("Take it back")
  expect tab.count(css(".transfer")) == 2
}

test "a line can be removed" {
  tab = open_with(small.crossing())
  open_editor(tab, "T")
  tab.click("Remove line")
  expect tab.is_visible("Removed line T and 2 transfers.") and tab.count(css(".line")) == 1
}

test "Escape asks before it loses a half-typed line, which doesn't come back later" {
  tab = open_with(small.crossing())
  tab.click("Add a line")
  tab.type("Name or number", "9")
  tab.press("escape")
  tab.click("Keep editing")
  expect tab.value("Name or number") == "9"
  tab.press("escape")
  tab.click("Discard")
  tab.click("Add a line")
  expect tab.value("Name or number") == ""
}

test "each thing that she types for a line is saved as that thing" {
  tab = open_with(small.crossing())
  open_editor(tab, "B")
  fields: List<(Text, Text)> = [
    ("Name or number", "90"),
    ("Kind", "School service"),
    ("Runs every", "30 min"),
    ("Least turnaround, min", "7"),
    ("Riders aboard at stop 2", "25"),
    ("Hold out at stop 2", "1"),
    ("Hold back at stop 2", "2"),
    ("Minutes out from stop 1", "11"),
    ("Minutes back to stop 1", "12"),
    ("Minutes out from stop 2", "13"),
    ("Minutes back to stop 2", "14"),
    ("Leaves the first stop at minute", "21"),
    ("Leaves the last stop at minute", "22"),
  ]
  for (field, text) in fields { tab.type(field, text) }
  tab.click("Save line")

  choose(tab, "Download the plan")
  line = document.read(tab.downloads()[0].text()).network.lines[1]
  expect (line.name, line.kind, line.headway, line.turnaround) == ("90", :school, 30, 7)
  expect line.stops.map(stop => stop.aboard) == [0, 25, 0]
  expect line.legs.map(leg => (leg.out, leg.back)) == [(11, 12), (13, 14)]
  expect (line.today.out.start, line.today.out.hold_at("Cross")) == (21, 1)
  expect (line.today.back.start, line.today.back.hold_at("Cross")) == (22, 2)
}

test "a tuned line isn't said to change when a stop with a hold is only renamed" {
  tab = open_with(small.town())
  search(tab)
  open_editor(tab, "1")
  tab.type("Stop 2", "Garage")
  tab.click("Save line")
  expect tab.texts(css(".stepper.hold > *")) == ["Held at Garage", "4 min"]
  expect not tab.is_visible("That changes the proposed times of 1.")

  tab.click("Edit line")
  tab.type("Hold out at stop 2", "3")
  tab.click("Save line")
  expect tab.is_visible("That changes the proposed times of 1.")
}

test "Save line and Cancel are in view for the sample's line 4" {
  tab = open_tab("/")
  tab.resize(1280, 800)
  open_editor(tab, "4")
  for button in ["Save line", "Cancel"] {
    expect encloses(tab.bounding_box(css("dialog")), tab.bounding_box(button))
  }
}

test "a toast doesn't cover Save line" {
  tab = open_with(sample.sample_network())
  tab.resize(1280, 800)
  open_editor(tab, "4")
  expect tab.is_visible("That's the plan that is already open.")
  expect not tab.bounding_box(css(".toasts")).overlaps(tab.bounding_box("Save line"))
}

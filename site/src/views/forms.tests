import test_tabs { BoundingBox, BrowserTab, css, role }
import ../helpers { encloses, open_with }
import ../rules/helpers as small
import ../rules/line { Leg, Stop, most_stops }

with test_tabs

test "the browser asks before a reload loses a half-typed line" {
  tab = open_with(small.crossing())
  tab.click("Add a line")
  tab.type("Name or number", "9")
  tab.reload()
  expect tab.browser_messages() == ["Leave site?"]
}

test "every form asks before Escape or a reload closes it, just when she has typed in it" {
  set_time_limit(180s)
  (opener, field) = each(
    ("Add a line", "Name or number"),
    ("Edit line", "Minutes out from stop 1"),
    ("Add a transfer at Cross", "Riders an hour"),
    ("Edit this transfer at Cross", "Walk, min"),
    ("Cross", "Name of the hub"),
  )
  has_typed = each(true, false)
  tab = open_with(small.crossing())
  tab.click("Tune B")
  tab.click(role(:button, opener))
  if has_typed { tab.type(field, "9") }

  if each(true, false) {
    tab.press("escape")
    if has_typed { tab.click("Keep editing") }
    expect if has_typed { tab.value(field) == "9" } else { tab.count(css("dialog")) == 0 }
  } else {
    tab.reload()
    expect tab.browser_messages().has("Leave site?") == has_typed
  }
}

fn is_in_view(tab: BrowserTab, target: Str, window: BoundingBox) -> Bool {
  dialog = tab.bounding_box(css("dialog"))
  encloses(window, dialog) and tab.bounding_boxes(target).all(box => encloses(dialog, box))
}

test "every form keeps its buttons, its message and the field that's typed in all in view" {
  set_time_limit(180s)
  (opener, field) = each(
    ("Edit line", "Name or number"),
    ("Edit line", "Minutes out from stop 50"),
    ("Edit this transfer at Cross", "Riders an hour"),
    ("Cross", "Name of the hub"),
  )
  var network = small.crossing()
  edit bus = network.lines[1]
  added = List.filled_by(most_stops - 3, at => Stop { place: "Halt {at}", platform: "" })
  (bus.stops, bus.legs) = (bus.stops + added, bus.legs + added.map(_ => Leg { out: 1, back: 1 }))

  tab = open_with(network)
  tab.click("Tune B")
  for (width, height) in [(1280, 800), (360, 640), (740, 360)] {
    window = BoundingBox { x: 0.0, y: 0.0, width: F64(width), height: F64(height) }
    tab.resize(width, height)
    tab.click(role(:button, opener))
    expect is_in_view(tab, css("dialog footer button"), window)

    tab.type(field, "")
    tab.press("enter")
    expect is_in_view(tab, css("dialog :is(footer button, .alert)"), window)

    tab.focus("Cancel")
    tab.focus(field)
    expect is_in_view(tab, field, window)
    expect not tab.bounding_box(field).overlaps(tab.bounding_box(css("dialog .alert")))
    tab.click("Cancel")
  }
}

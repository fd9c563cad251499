import test_tabs { css }
import ../helpers { encloses, enter, open_with }
import ../rules/helpers as small
import ../rules/network { Network, Transfer }

with test_tabs

test "the clock draws each visit, walk, wait and warning where the timetable has it" {
  tab = open_with(small.crossing())
  expect tab.count(css(".visit")) == 12 and tab.count(css(".breaks")) == 0

  // Riders off the :58 train reach the stop at :01, and wait for the :15.
  expect tab.attribute(css("path.walk:last-child"), "d") == face.wedge(58, 61)
  expect tab.attribute(css("path.wait:nth-child(2)"), "d") == face.wedge(1, 15)

  tab.click("Tune B")
  tab.click("Later start out")
  tab.click("Longer hold out at Cross")

  // The bus is now in at :01 and leaves at :02, which a delay of 2 minutes would miss.
  outbound = ".ring.color-1 .lane:nth-of-type(1)"
  expect tab.attribute(css(outbound), "style") == "rotate: 6deg;"
  expect tab.attribute(css("{outbound} path:first-child"), "d") == face.arc(0, 1, 102.2)
  expect tab.attribute(css(".ring.color-0 .lane:nth-of-type(2)"), "style") == "rotate: 72deg;"
  expect tab.count(css(".lane.faint")) == 2 and tab.count(css("{outbound}.faint")) == 0
  expect tab.count(css(".breaks")) == 2
  expect tab.attribute(css(".breaks:last-of-type"), "transform") == "translate(29.73 -139.88)"

  tab.click("Today")
  expect tab.attribute(css(outbound), "style") == "rotate: 0deg;"
  expect tab.texts(css(".wait-figure")) == ["14"]
}

test "the clock warns of just the connections that her delay would break" {
  tab = open_with(small.crossing())
  tab.click("Tune B")
  for _ in 0..2 { tab.click("Later start out") }

  // Riders off the train now wait 1 minute.
  expect tab.count(css(".breaks")) == 2
  enter(tab, "Small delay, min", "1")
  expect tab.count(css(".breaks")) == 0
}

// Ten lines meet at the Interchange, and riders change between three pairs of them.
fn ten_lines() -> Network {
  var network = Network { fleet: 30 }
  for id in 1..=10 {
    name = if id == 10 { "Airport Express by way of the Old Harbor" } else { "L{id}" }
    network.put_line(
      small.half_hourly(id, name, ["From {id}", "Interchange", "To {id}"], [id * 2, 7])
    )
  }

  for (id, from, to) in [(1, 5, 4), (2, 10, 1), (3, 2, 9)] {
    network.put_transfer(Transfer {
      id,
      hub: "Interchange",
      from: small.going(from, :out),
      to: small.going(to, :back),
      riders: 40 - id,
    })
  }

  network
}

test "at a hub of ten lines, the picked transfer's two rings stand out, with their names" {
  tab = open_with(ten_lines())
  expect tab.texts(css(".ring-name.left")) == ["L5"]
    and tab.texts(css(".ring-name:not(.left)")) == ["L4"]
  expect tab.count(css(".picked:is(.color-5, .color-4)")) == 2 and tab.count(css(".unpicked")) == 8

  tab.click(css(".transfer", showing: "38 riders"))
  expect tab.texts(css(".ring-name")) == ["L1", "Airport Express by way of the Old Harbor"]
  expect tab.count(css(".picked:is(.color-0, .color-1)")) == 2 and tab.count(css(".unpicked")) == 8

  // The pointer ends on the outermost ring, 131.7 from the center.
  expect tab.attribute(css(".ring-name:not(.left) line"), "x2")?.starts_with("93.1") == true
  names = tab.bounding_boxes(css(".ring-name .line-badge"))
  expect not names[0].overlaps(names[1])
  expect names.all(name => encloses(tab.bounding_box(css(".dial")), name))
}

test "with no transfer to pick, no ring is named or faded" {
  tab = open_with(Network { ..ten_lines(), transfers: [] })
  expect tab.count(css(".ring")) == 10 and tab.count(css(".ring-name, .picked, .unpicked")) == 0
}

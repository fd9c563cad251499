import csv
import test_tabs { css, role }
import ../helpers { open_with }
import ../rules/helpers as small

with test_tabs

test "the timetable and its download show a hold, and the stops that it moves" {
  tab = open_with(small.crossing())
  tab.click("Tune B")
  for _ in 0..2 { tab.click("Longer hold out at Cross") }
  tab.click("Earlier start back")
  tab.click("Timetable")

  // These are the three stops of the bus's way out, and the first of its way back.
  expect tab.texts(css("tbody td"))[36..60] == [
    "B to East", "West", ":10 :25 :40 :55", ":10 :25 :40 :55", "", "",
    "B to East", "Cross", ":00 :15 :30 :45", ":02 :17 :32 :47", "2 later", "Held 2 min",
    "B to East", "East", ":06 :21 :36 :51", ":08 :23 :38 :53", "2 later", "Ends, 9 min layover",
    "B to West", "East", ":03 :18 :33 :48", ":02 :17 :32 :47", "1 earlier", "",
  ]

  tab.click("Download CSV")
  rows = tab.downloads()[0].text().lines()
  expect rows.size == 13
  expect rows[8] == `"B","East","Cross","leaves",":00 :15 :30 :45",":02 :17 :32 :47","2",""`
  expect rows[9] == `"B","East","East","arrives",":06 :21 :36 :51",":08 :23 :38 :53","0","9"`
}

test "with no proposal, today's times aren't passed off as one" {
  var network = small.crossing()
  network.fleet = 1
  tab = open_with(network)
  tab.click("Timetable")
  tab.click("Download CSV")
  rows = csv.rows(tab.downloads()[0].text().replace("\u{feff}", ""), ',')
  expect rows[0][5] == "Proposed" and rows[1..].all(row => row[5].is_empty())
  expect rows[9] == ["B", "East", "East", "arrives", ":06 :21 :36 :51", "", "0", "12"]

  tab.click("Columns")
  tab.click(role(:checkbox, "Proposed"))
  expect tab.texts(css("tbody td"))[..5] == ["T to South", "North", ":18 :48", "", ""]
}

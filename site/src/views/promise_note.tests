import test_tabs { BoundingBox, BrowserTab, css, role, wait }
import ../helpers { choose, encloses, open_with, promise, promise_notes, promises_kept }
import ../rules/clock { Headway }
import ../rules/helpers as small
import ../rules/network { Network, Transfer }
import ../rules/plan { Plan }
import ../rules/report
import ../rules/sample

with test_tabs

fn open_town_with_bus_every(headway: Headway) -> BrowserTab {
  var network = Network { ..small.town(), fleet: 7 }
  network.lines[0].headway = headway
  open_with(network)
}

test "a promise shows its range, and a transfer with none shows nothing" {
  tab = open_with(small.town())
  for (least, longest, note) in [
    ("2", "", "Promised at least 2 min: kept"),
    ("", "29", "Promised at most 29 min: kept"),
    ("29", "29", "Promised exactly 29 min: kept"),
    ("0", "59", "Promised 0 to 59 min: kept"),
  ] {
    promise(tab, least, longest)
    expect promise_notes(tab) == [note]
  }

  promise(tab, "", "")
  expect promise_notes(tab).is_empty()
}

test "only the last bus before each train counts" {
  tab = open_town_with_bus_every(10)
  promise(tab, "5", "9")
  expect promise_notes(tab) == ["Promised 5 to 9 min: kept"]
  promise(tab, "5", "8")
  expect promise_notes(tab) == ["Promised 5 to 8 min: broken", "The wait that counts is 9 min."]
}

test "a promise that the frequencies rule out is saved, and the page says so" {
  tab = open_town_with_bus_every(20)
  counted = "The waits that count are 9 and 19 min."
  promise(tab, "2", "11")
  expect promise_notes(tab) == [
    "Promised 2 to 11 min: broken",
    counted,
    "No times can keep it, since the two frequencies rule it out.",
  ]

  promise(tab, "2", "12")
  expect promise_notes(tab) == ["Promised 2 to 12 min: broken", counted]
}

test "the clocks follow the switch, and the table follows the proposal" {
  tab = open_with(small.town_promising(0, 0))
  broken: List<Text> = ["Promised exactly 0 min: broken", "The wait that counts is 29 min."]
  tab.click("Transfers")
  expect promise_notes(tab) == broken

  for press in ["Clocks", "Tune 1", "Earlier whole line"] { tab.click(press) }
  expect promise_notes(tab) == ["Promised exactly 0 min: kept"]
  tab.click("Today")
  expect promise_notes(tab) == broken
  tab.click("Transfers")
  expect promise_notes(tab) == ["Promised exactly 0 min: kept"]
}

test "the table can be filtered to the promises that are broken" {
  var network = small.with_train_q(small.town_promising(0, 0), 0, small.promised(15, 15))
  network.put_transfer(Transfer {
    id: 3,
    hub: "Central",
    from: small.going(2, :back),
    to: small.going(1, :back),
    riders: 5,
  })

  tab = open_with(network)
  for press in ["Transfers", "Filter by Promise"] { tab.click(press) }
  tab.click(role(:checkbox, "Broken"))
  tab.press("escape")
  expect tab.texts(css(".name > :last-child")) == ["R to East", "Q to South"]

  for press in ["Tune 1", "Earlier whole line"] { tab.click(press) }
  expect tab.count(css(".name")) == 0
}

test "the summary counts the promises kept, and the advice those that are broken" {
  broken = css(".advice .broken")
  tab = open_with(small.with_train_q(small.town(), 0))
  expect not tab.is_visible("Promises kept") and tab.count(broken) == 0
  promise(tab, "29", "")
  expect tab.is_visible("Promises kept") and promises_kept(tab) == ["1", "of 1"]
  expect tab.count(broken) == 0

  promise(tab, "", "0")
  tab.click(css(".transfer", showing: "South"))
  promise(tab, "16", "")
  expect promises_kept(tab) == ["0", "of 2"]
  expect tab.texts(broken) == ["2 promises are broken at today's times."]

  for press in ["Tune 1", "Earlier whole line", "Today"] { tab.click(press) }
  expect promises_kept(tab) == ["0", "1", "of 2"]
  expect tab.texts(broken) == ["1 promise is broken in this proposal."]
}

// The sample, with a proposal that moves every line, and each transfer promised the waits in that.
fn open_promised_sample() -> BrowserTab {
  var network = sample.sample_network(), plan = Plan(network)
  expect plan.propose(network.lines.map(line => line.shifted(line.today, line.id)))
  for outcome in report.outcomes(plan) {
    waits = promises.counted_waits(outcome.proposed)
    network.put_transfer(Transfer {
      ..outcome.transfer,
      promise: small.promised(waits.min(), waits.max()),
    })
  }

  open_with(network, proposal: plan.proposal)
}

test "the summary, the table and a message about many promises all fit the window" {
  set_time_limit(120s)
  tab = open_promised_sample()
  tab.resize(1280, 640)
  tab.click("Transfers")
  figures = tab.bounding_boxes(css(".figure"))
  expect figures[0].y == figures[5].y
  card = tab.bounding_box(css(".sheet-panel .card"))
  expect tab.bounding_boxes(css("tbody :is(.promise, button)")).all(box => encloses(card, box))

  choose(tab, "Discard the proposal")
  tab.resize(360, 640)
  wait(1s)
  window = BoundingBox { x: 0.0, y: 0.0, width: 360.0, height: 640.0 }
  expect encloses(window, tab.bounding_box(css(".toast", showing: "That breaks the promises")))
  expect not tab.overflows_horizontally(css("html"))
}

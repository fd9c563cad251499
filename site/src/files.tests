import test_tabs { BrowserTab, TabStorageArea, css, open_tab, role, wait }
import ./helpers { choose, figures, open_file, open_with, plan_text, search, start_over, starts }
import ./rules/document { Document }
import ./rules/helpers as small
import ./rules/line { Trip }
import ./rules/network { Network, Transfer }

with test_tabs

test "an opened network shows the figures that were worked out by hand, and outlasts a reload" {
  tab = open_with(small.crossing())
  tab.reload()
  expect figures(tab) == ["12.4", "990", "2", "1", "3"]
  expect tab.texts(css(".minutes")) == ["14 min", "7.5 min"]
}

test "a downloaded plan opens again with its proposal" {
  tab = open_with(small.crossing())
  tab.click("Find better times")
  wait(5s)
  proposed = figures(tab)
  choose(tab, "Download the plan")
  start_over(tab, "Start a new network")
  expect figures(tab) == ["–", "0", "0", "0", "0"]

  open_file(tab, tab.downloads()[0].text())
  expect figures(tab) == proposed and proposed.size == 6
}

test "a file that isn't a plan changes nothing" {
  tab = open_with(small.crossing())
  open_file(tab, "line,headway")
  expect tab.has_text(css(".toasts"), "That file can't be opened")
  expect tab.texts(css(".hub h2")) == ["Cross"]
}

test "starting over can be taken back, undone and redone" {
  tab = open_with(small.crossing())
  start_over(tab, "Start a new network")
  tab.click("Take it back")
  expect tab.texts(css(".hub h2")) == ["Cross"]
  tab.press("ctrl+z")
  expect tab.count(css(".hub")) == 3 and tab.is_disabled("Undo")
  tab.click("Redo")
  expect tab.texts(css(".hub h2")) == ["Cross"]
}

fn with_a_twin() -> Text {
  var network = small.crossing()
  network.transfers.push(Transfer { ..network.transfers[1], id: 3 })
  plan_text(network)
}

test "a file that lists a transfer twice changes nothing" {
  tab = open_with(small.crossing())
  open_file(tab, with_a_twin())
  expect tab.has_text(css(".toasts"), "a transfer at Cross is listed twice")
  expect tab.is_visible("for 80 riders an hour")
}

test "a plan that's already saved with a transfer twice opens, with a warning until it's mended" {
  tab = open_tab("/")
  tab.store(each(TabStorageArea.unsent, :local), "plan", with_a_twin())
  tab.reload()
  expect tab.has_text(css(".alert"), "This plan needs mending: a transfer at Cross is listed twice")
  tab.click("Edit this transfer at Cross")
  tab.click("Remove transfer")
  expect tab.count(css(".alert")) == 0 and tab.is_visible("for 80 riders an hour")
}

test "she's told when a file's proposal needs more buses than its fleet" {
  network = Network { ..small.crossing(), fleet: 2 }
  tab = open_with(network, proposal: network.lines.map(line => line.today))
  expect tab.is_visible("Opened the network, but not its proposal, which breaks its limits.")
  expect tab.is_disabled("Proposed")
}

test "a look at the sample city doesn't cost her the lines that she has entered" {
  var network = small.crossing()
  network.remove_line(1)
  tab = open_with(network)
  tab.click("See the sample city")
  tab.reload()
  expect tab.texts(css(".lines .line-badge")) == ["B"]
}

fn still_has_her_line(tab: BrowserTab) -> Bool {
  tab.reload()
  tab.is_visible("Tune B")
}

test "no single button, menu item or file loses her lines" {
  set_time_limit(180s)
  var network = small.crossing()
  network.remove_line(1)
  tab = open_with(network)
  tab.reload()

  for label in tab.texts(css("button:enabled")) {
    if label.is_empty() { continue }
    tab.click(css("button", text: label))
    expect still_has_her_line(tab)
  }

  tab.click("More")
  items = tab.texts(role(:menuitem)).filter(item => tab.is_enabled(item))
  tab.press("escape")
  expect items.has("Start a new network")
  for item in items {
    choose(tab, item)
    expect still_has_her_line(tab)
  }

  open_file(tab, plan_text(Network {}))
  expect still_has_her_line(tab)
}

// An earlier version's search proposed this, with no hold at the Depot.
fn town_with_its_hold_cut() -> Text {
  var proposal = small.town().lines.map(line => line.today)
  proposal[0].out = Trip { start: 1 }
  plan_text(small.town(), proposal: proposal)
}

fn shows_town_today(tab: BrowserTab) -> Bool {
  starts(tab) == [":00", ":05", ":00", ":00"]
    and tab.texts(css(".minutes")) == ["29 min"]
    and tab.is_disabled("Proposed")
}

test "a file whose proposal has cut a timing point opens without it, and the page says so" {
  tab = if each(true, false) { open_tab("/") } else { open_with(small.town()) }
  open_file(tab, town_with_its_hold_cut())
  expect shows_town_today(tab)
  expect tab.is_visible("Opened the network, but not its proposal, which breaks its limits.")
}

test "a saved proposal that has cut a timing point is left out, with a warning until a change" {
  tab = open_tab("/")
  tab.store(each(TabStorageArea.unsent, :local), "plan", town_with_its_hold_cut())
  tab.reload()
  expect shows_town_today(tab)
  expect tab.texts(css(".alert")).any(text => text.contains("proposal was left out"))

  search(tab)
  expect tab.count(css(".alert")) == 0 and starts(tab)[0] == ":27"
}

type Arrival = file | same_file_again | reload | another_tab
type Offered = nothing | allowed | longer_hold | moved_pin | too_many_buses | too_few_lines

test "however a plan arrives, the page says that its proposal is left out just when it is" {
  set_time_limit(180s)
  (arrival, offered) = (Arrival.all[each(0..4)], Offered.all[each(0..6)])
  var network = small.town(), proposal = small.town().lines.map(line => line.today)
  match offered {
    :nothing | :allowed => proposal[0].out.start = 27
    :longer_hold => proposal[0].back.set_hold("Depot", 1)
    :moved_pin => proposal[1].out.start = 1
    :too_many_buses => network.fleet = 2
    :too_few_lines => proposal.truncate(1)
  }

  text = plan_text(network, proposal: if offered == :nothing { none } else { some(proposal) })

  tab = open_tab("/")
  if arrival is :file | :same_file_again {
    open_file(tab, text)
  } else {
    tab.store(:unsent, "plan", text)
  }

  if arrival is :reload | :same_file_again { tab.reload() }
  if arrival == :same_file_again { open_file(tab, text) }

  expect tab.is_enabled("Proposed") == (offered == :allowed)
  expect tab.screen().contains("breaks its limits") == (offered is not (:nothing | :allowed))
}

test "a file takes the place of her own plan, once she agrees" {
  tab = open_with(small.crossing())
  open_file(tab, town_with_its_hold_cut())
  tab.click("Replace it")
  expect shows_town_today(tab)
  expect tab.is_visible("Opened the network, but not its proposal, which breaks its limits.")
}

test "every way to replace her plan asks first, and then does as she answers" {
  set_time_limit(120s)
  var network = small.crossing()
  network.remove_line(1)
  tab = open_with(network)
  match each("Start a new network", "Open the sample city", "See the sample city", "Open") {
    "Open" => open_file(tab, plan_text(small.town()))
    "See the sample city" => tab.click("See the sample city")
    item => choose(tab, item)
  }

  agrees = each(true, false)
  tab.click(if agrees { "Replace it" } else { "Cancel" })
  expect still_has_her_line(tab) == not agrees
}

fn town_file(change: fn(edit Document)) -> Text {
  var document = Document { network: Network { ..small.town(), fleet: 4 } }
  change(edit document)
  plan_text(document.network, proposal: document.proposal)
}

fn expect_refusal(text: Str, place: Str) {
  tab = open_tab("/")
  before = figures(tab)
  open_file(tab, text)
  expect tab.has_text(css(".toasts"), "That file can't be opened: line 1 has a hold at \"{place}\"")
  expect figures(tab) == before and tab.count(css(".hub")) == 3 and tab.is_disabled("Undo")
}

test "a file with a hold where its line can't be held is refused, and the open plan stays" {
  place = each("depot", "Depot ", "West", "Central")
  expect_refusal(
    town_file(it => it.network.lines[0].today.out.holds = Map.of_pairs([(place, 4)])),
    place,
  )
}

test "a file is refused for a stray hold that's only in a pin, or only in its proposal" {
  var timetable = small.town().lines.map(line => line.today)
  timetable[0].out.set_hold("depot", 4)
  if each(true, false) {
    expect_refusal(town_file(it => it.network.lines[0].pin = timetable[0]), "depot")
  } else {
    expect_refusal(town_file(it => it.proposal = timetable), "depot")
  }
}

test "a file with a transfer twice and a stray hold is refused for the transfer" {
  tab = open_tab("/")
  text = town_file(it => {
    it.network.transfers.push(Transfer { ..it.network.transfers[0], id: 2 })
    it.network.lines[0].today.out.holds = Map.of_pairs([("depot", 4)])
  })

  open_file(tab, text)
  expect tab.is_visible(
    "That file can't be opened: a transfer at Central is listed twice, so its riders count twice."
  )
}

test "Town's own file opens with its hold" {
  tab = open_tab("/")
  open_file(tab, town_file(_ => {}))
  expect tab.texts(css(".minutes")) == ["29 min"] and figures(tab)[1] == "1,740"
}

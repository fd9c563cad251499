import json
import test_tabs { BoundingBox, BrowserTab, css, open_tab, wait }
import ./rules/document { Document }
import ./rules/line { Timing }
import ./rules/network { Network }

// A plan's text, as a file has it, and the browser's storage too.
pub fn plan_text(network: Network, proposal: List<Timing>? = none) -> Text {
  json.encode(Document { network, proposal })
}

// Opens the page on a plan, as the planner would from a file.
pub fn open_with(network: Network, proposal: List<Timing>? = none) -> BrowserTab {
  tab = open_tab("/")
  open_file(tab, plan_text(network, proposal: proposal))
  tab
}

// Opens Town with a proposal in which bus 1 leaves West at this minute, and is otherwise as today.
pub fn open_with_bus_at(start: Int, town: Network) -> BrowserTab {
  var proposal = town.lines.map(line => line.today)
  proposal[0].out.start = start
  open_with(town, proposal: proposal)
}

pub fn open_file(tab: BrowserTab, text: Str) {
  tab.add_file("plan.json", "application/json", text.bytes)
  tab.type(css("input[type=file]"), "plan.json")
}

// The summary's large figures, for the proposal if there is one.
pub fn figures(tab: BrowserTab) -> List<Text> { tab.texts(css(".summary .value b")) }

pub fn average_wait(tab: BrowserTab) -> F64 {
  figures(tab)[0].to_float() else panic("it's a number")
}

// Each line's starting minutes in the list, out and then back.
pub fn starts(tab: BrowserTab) -> List<Text> { tab.texts(css(".start b")) }

// The open line's holds, out and then back.
pub fn stepped_holds(tab: BrowserTab) -> List<Text> { tab.texts(css(".stepper.hold output")) }

pub fn choose(tab: BrowserTab, item: Str) {
  tab.click("More")
  tab.click(item)
}

pub fn enter(tab: BrowserTab, field: Str, text: Str) {
  tab.type(field, text)
  tab.press("enter")
}

pub fn search(tab: BrowserTab) {
  tab.click(css(".search"))
  wait(10s)
}

// Chooses something that replaces her plan, and agrees to that.
pub fn start_over(tab: BrowserTab, item: Str) {
  choose(tab, item)
  tab.click("Replace it")
}

// Whether one box has all of another in it, but for rounding.
pub fn encloses(outer: BoundingBox, inner: BoundingBox) -> Bool {
  inner.x > outer.x - 0.5
    and inner.y > outer.y - 0.5
    and inner.x + inner.width < outer.x + outer.width + 0.5
    and inner.y + inner.height < outer.y + outer.height + 0.5
}

// Saves a promise on the transfer that's on Central's clock.
pub fn promise(tab: BrowserTab, least: Str, longest: Str) {
  tab.click("Edit this transfer at Central")
  tab.type("Least wait, min", least)
  tab.type("Longest wait, min", longest)
  tab.click("Save transfer")
}

// What the page says of a change that breaks Town's promise.
pub const breaks_the_promise = "That breaks the promise for 1 from West → R to East at Central."

// Each sentence about a promise, under the clocks or in the table.
pub fn promise_notes(tab: BrowserTab) -> List<Text> { tab.texts(css(".promise > *")) }

// The summary's promises kept today, then in the proposal if there is one, and of how many.
pub fn promises_kept(tab: BrowserTab) -> List<Text> {
  tab.texts(css(".figure:nth-child(6) :is(.was, b, .note)"))
}

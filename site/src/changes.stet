// The planner's edits to her network. Each one is saved, and can be undone.
import locale
import widgets/toasts
import ./rules/adjusting
import ./rules/defined
import ./rules/line { Line, Timing }
import ./rules/network { Footpath, Network, WalkTime }
import ./rules/plan { Plan }
import ./rules/renaming
import ./rules/report
import ./rules/wording
import ./tuning
import ./workspace

var plan_when_offered: Plan? = none

// Says what has happened, with a button that takes it back.
pub action offer_undo(news: Text) {
  restart if running

  @plan_when_offered = workspace.plan
  if not await toasts.show_with_button(news, "Take it back") { return }
  workspace.drop_trial()
  workspace.undo()
}

// Once the plan has changed again, that button would undo something else.
task withdraw_offer {
  restart on workspace.plan

  if @plan_when_offered != workspace.plan { offer_undo.stop() }
}

// She's told `news` if there is any, and always if the edit costs her any of the proposal or breaks
// a promise.
pub fn revise(take network: Network, news: Str = "") {
  proved require defined.is_sound(network)

  var plan = copy workspace.plan
  plan.revise(network)
  is_proposal_lost = workspace.has_proposal and plan.proposal is none
  retimed = report.retimed_lines(workspace.plan, plan)
  broken = broken_promises(plan)
  if not workspace.keep(plan) { return }

  effect = if is_proposal_lost {
    joined(["The proposal no longer fits the fleet, so search again.", lasting_pins(plan.network)])
  } else if not retimed.is_empty() {
    "That changes the proposed times of {locale.list(retimed)}."
  } else {
    ""
  }

  message = joined([news, effect, broken])
  if not message.is_empty() { offer_undo(message) }
}

fn joined(sentences: [Str]) -> Text { sentences.filter(it => not it.is_empty()).join(" ") }

// Names the kept promises that would be broken if this plan took the place of the one that's shown.
// It's empty if there are none.
fn broken_promises(plan: Plan) -> Text {
  broken = report.newly_broken(workspace.plan, plan)
  if broken.is_empty() { "" } else { "That breaks {wording.promises_for(plan.network, broken)}." }
}

pub fn set_pin(line_id: Int, take pin: Timing?) {
  var network = workspace.network
  network.lines[network.position_of(line_id) else return].pin = pin
  revise(network)
}

// It's false if that couldn't be saved.
pub fn pin_trains_and_school_services() -> Bool {
  var network = workspace.network
  for edit line in network.lines {
    if line.kind != :bus and line.pin is none { line.pin = line.today }
  }

  var plan = copy workspace.plan
  plan.revise(network)
  is_proposal_lost = workspace.has_proposal and plan.proposal is none
  broken = broken_promises(plan)
  if not workspace.keep(plan) { return false }

  // A search follows, so a lost proposal is only worth a word if it leaves pins behind.
  pins = lasting_pins(plan.network)
  if is_proposal_lost and not pins.is_empty() {
    toasts.show("The proposal no longer fits the fleet. {pins}", duration: 12s)
  }

  // An offer to take it back would be withdrawn as soon as the search began.
  if not broken.is_empty() {
    toasts.show("{broken} The search will try to mend that.", kind: :warning, duration: 12s)
  }

  true
}

pub fn discard_proposal() {
  var plan = copy workspace.plan
  plan.discard_proposal()
  broken = broken_promises(plan)
  if not workspace.keep(plan) { return }
  offer_undo(joined(["Discarded the proposal.", lasting_pins(plan.network), broken]))
}

pub fn put_back(line: Line) {
  if save_put_back(line) is some(news) { offer_undo(news) }
}

// Returns what to tell her, if it was done. The offer to undo stays outside, since a claim can't
// follow an action.
fn save_put_back(line: Line) -> Text? {
  claim before workspace.keep(kept) { identical(kept.network, old workspace.network) }
  claim before workspace.keep(kept) {
    identical(kept, old workspace.plan)
      or adjusting.is_put_back(kept.timetable(), old workspace.plan, line.id)
  }

  plan = adjusting.with_line_put_back(workspace.plan, line.id) catch refusal {
    // The press still ends a search, so that the refusal is about the times that she's left with.
    if workspace.keep(workspace.plan) { tuning.explain(line, refusal) }
    return none
  }

  (worth, broken) = (change_in_waiting(plan), broken_promises(plan))
  if not workspace.keep(plan) { return none }
  workspace.show(:proposed)
  joined(["Put {line.name} back to today's times.", worth, broken])
}

// What the summary's figure would do if this plan took the place of the one that's shown.
fn change_in_waiting(plan: Plan) -> Text {
  (before, after) = (waiting(workspace.plan), waiting(plan))
  change = if before == after { "stay at {after}" } else { "go from {before} to {after}" }
  "Rider-minutes of waiting {change}."
}

fn waiting(plan: Plan) -> Text {
  report.totals(report.outcomes(plan), :proposed, plan.network.delay).rider_minutes().with_commas()
}

// A pin outlasts the proposal, though its line goes back to showing today's times. This is empty if
// every pin is at those.
fn lasting_pins(network: Network) -> Text {
  pinned = report.pinned_at_other_times(network)
  if pinned.is_empty() { return "" }
  (verb, pronoun) = if pinned.size == 1 { ("is", "it") } else { ("are", "them") }
  "{locale.list(pinned)} {verb} still pinned at other times, and the next search or step puts {pronoun} there."
}

pub fn put_line(take line: Line) {
  proved require line.stops.all_distinct(stop => stop.place)

  var network = workspace.network
  network.put_line(line)
  lost = transfers_lost(network)
  revise(
    network,
    news: if lost.is_empty() { "" } else { "Removed {lost} that the line no longer serves." },
  )
}

pub fn remove_line(id: Int) {
  name = workspace.network.line(id)?.name else return
  var network = workspace.network
  network.remove_line(id)
  lost = transfers_lost(network)
  revise(
    network,
    news: if lost.is_empty() { "Removed line {name}." } else { "Removed line {name} and {lost}." },
  )
}

// This is empty if none were.
fn transfers_lost(network: Network) -> Text {
  count = workspace.network.transfers.size - network.transfers.size
  if count == 0 { "" } else { count.with_noun("transfer", "transfers") }
}

pub fn remove_transfer(id: Int) {
  var network = workspace.network
  network.remove_transfer(id)
  revise(network, news: "Removed the transfer.")
}

pub fn set_walk(path: Footpath, minutes: WalkTime) {
  proved require path.first <= path.second

  var network = workspace.network
  network.set_walk(path, minutes)
  revise(network)
}

pub fn rename_hub(hub: Str, name: Str) {
  workspace.catch_up()
  workspace.keep(renaming.with_hub_renamed(workspace.plan, hub, name))
}

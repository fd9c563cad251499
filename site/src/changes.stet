// The planner's edits to her network. Each one is saved, and can be undone. What she's told about
// each is in rules/messages.stet.
import widgets/toasts
import ./display
import ./other_tabs
import ./rules/adjusting
import ./rules/defined
import ./rules/line { Line, Timing }
import ./rules/messages { Change }
import ./rules/network { Footpath, Network, WalkTime }
import ./rules/plan { Plan }
import ./rules/renaming
import ./workspace

var plan_when_offered: Plan? = none

// Says what has happened, with a button that takes it back.
pub action offer_undo(news: Text) {
  restart if running

  @plan_when_offered = workspace.plan
  if not await toasts.show_with_button(news, "Take it back") { return }
  workspace.drop_trial()
  workspace.undo()
}

// Once the plan has changed again, that button would undo something else.
task withdraw_offer {
  restart on workspace.plan

  if @plan_when_offered != workspace.plan { offer_undo.stop() }
}

// Saves a plan in place of the one that's shown. It's none if another tab's save has stopped that.
fn save(take plan: Plan) -> Change? {
  // Once the new plan is kept, the old one is no longer there to compare it with.
  before = copy workspace.plan
  if not workspace.keep(plan) { return none }
  Change { before, after: plan }
}

fn save_network(take network: Network) -> Change? {
  proved require defined.is_sound(network)

  var plan = copy workspace.plan
  plan.revise(network)
  save(plan)
}

// Saves an edit to the network. `done` is how its message begins, if it always needs one.
pub fn revise(take network: Network, done: Str = "") {
  proved require defined.is_sound(network)

  news = messages.after_edit(save_network(network) else return, done)
  if not news.is_empty() { offer_undo(news) }
}

pub fn set_pin(line_id: Int, take pin: Timing?) {
  var network = workspace.network
  network.lines[network.position_of(line_id) else return].pin = pin
  revise(network)
}

// It's false if that couldn't be saved.
pub fn pin_trains_and_school_services() -> Bool {
  var network = workspace.network
  for edit line in network.lines {
    if line.kind != :bus and line.pin is none { line.pin = line.today }
  }

  change = save_network(network) else return false

  // A search follows, which would withdraw an offer to take this back as soon as it began.
  if messages.loss_before_search(change) is some(news) { toasts.show(news, duration: 12s) }
  if messages.promises_before_search(change) is some(news) {
    toasts.show(news, kind: :warning, duration: 12s)
  }

  true
}

pub fn discard_proposal() {
  var plan = copy workspace.plan
  plan.discard_proposal()
  offer_undo(messages.after_discard(save(plan) else return))
}

pub fn put_back(line: Line) {
  change = save_put_back(line) else return
  display.show(:proposed)
  offer_undo(messages.after_putting_back(change, line))
}

// The offer to undo stays outside this, since a claim can't follow an action.
fn save_put_back(line: Line) -> Change? {
  claim before workspace.keep(kept) { identical(kept.network, old workspace.network) }
  claim before workspace.keep(kept) {
    identical(kept, old workspace.plan)
      or adjusting.is_put_back(kept.timetable(), old workspace.plan, line.id)
  }

  plan = adjusting.with_line_put_back(workspace.plan, line.id) catch refusal {
    // The press still ends a search, so that the refusal is about the times that she's left with.
    if not workspace.keep(workspace.plan) { return none }
    toasts.show(messages.refusal(workspace.network, line, refusal), kind: :warning)
    return none
  }

  save(plan)
}

pub fn put_line(take line: Line) {
  proved require line.stops.all_distinct(stop => stop.place)

  var network = workspace.network
  network.put_line(line)
  done = messages.line_saved(workspace.network, network)
  revise(network, done: done)
}

pub fn remove_line(id: Int) {
  name = workspace.network.line(id)?.name else return
  var network = workspace.network
  network.remove_line(id)
  done = messages.line_removed(name, workspace.network, network)
  revise(network, done: done)
}

pub fn remove_transfer(id: Int) {
  var network = workspace.network
  network.remove_transfer(id)
  revise(network, done: messages.transfer_removed)
}

pub fn set_walk(path: Footpath, minutes: WalkTime) {
  proved require path.first <= path.second

  var network = workspace.network
  network.set_walk(path, minutes)
  revise(network)
}

pub fn rename_hub(hub: Str, name: Str) {
  other_tabs.catch_up()
  workspace.keep(renaming.with_hub_renamed(workspace.plan, hub, name))
}

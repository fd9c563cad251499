// The plan that's being worked on, which is saved in the browser, and what the page derives from
// it. Each change goes through `keep`, and so is one step to undo.
import router
import storage
import extra/undo
import widgets/toasts
import ./rules/checks
import ./rules/document { Document }
import ./rules/limits
import ./rules/plan { Plan }
import ./rules/promises
import ./rules/report { Version }
import ./rules/sample

// Earlier versions saved here. It's never written, and is only used until `store` has a plan.
live old_store = storage.slot(
  "plan",
  Document { network: sample.sample_network() },
  from_text: document.read_saved,
)

// This is the one area whose saves outlast a crash of the browser.
live store = storage.slot(
  "plan",
  @old_store.value,
  from_text: document.read_saved,
  area: :unsent,
  on.outside_change: follow_other_tab(),
)

pub live kept = @store.value.plan()
var history = undo.History<Plan>.new(100)

// The saved text, as this tab last knew it. A tab that's frozen doesn't hear of another's saves.
var known_text = saved_text()
var is_behind = false

// A plan that couldn't be read is still there to download once a save has taken its place.
var had_unreadable_text = unreadable_text() is not none

// What a search or a drag has got to. It's shown in place of the plan, but isn't saved yet.
var trial: Plan? = none
var chosen_version = Version.proposed

pub live plan = @trial else @kept
pub live network = @plan.network
pub live has_proposal = @plan.proposal is not none
pub live outcomes = report.outcomes(@plan)
pub live promised = promises.tally(@plan.network, @plan.timetable())
pub live is_trying = @trial is not none
pub live is_unreadable = @store.is_unreadable or (@store.found is none and @old_store.is_unreadable)
pub live has_unreadable_text = @is_unreadable or @had_unreadable_text
pub live is_proposal_left_out = @store.value.is_proposal_left_out()
pub live mistake = checks.entry_mistake(@kept.network)
pub live can_undo = @history.can_undo()
pub live can_redo = @history.can_redo()

// The timetable that the clocks show.
pub live version = if @has_proposal { @chosen_version } else { Version.today }

pub live timetable = match @version {
  :today => limits.todays_timetable(@network)
  :proposed => @plan.timetable()
}

task ask_before_leaving {
  run while @is_trying or @store.has_failed

  await router.ask_before_leaving("Leave without the changes that aren't saved?")
}

pub fn show(version: Version) { @chosen_version = version }

pub fn try_out(take plan: Plan) {
  @trial = plan
  @chosen_version = :proposed
}

pub fn drop_trial() { @trial = none }

// Saves a plan in place of the one that's shown, unless that turns out not to be the latest.
pub fn keep(plan: Plan) -> ignorable Bool {
  shown = @trial.take() else copy @kept
  if plan == shown and shown == @kept { return true }
  if refuses_stale_change() { return false }

  // What a search had found is a step of its own, apart from the edit that cuts it short.
  if shown != @kept { @history.record(@kept) }
  if plan != shown { @history.record(shown) }
  save(plan)
  true
}

// A search that's still running is the latest thing to undo, so that just stops it.
pub fn undo() {
  if @is_trying { return drop_trial() }
  if refuses_stale_change() { return }
  var restored = copy @kept
  if @history.undo(edit restored) { save(restored) }
}

pub fn redo() {
  if refuses_stale_change() { return }
  var restored = copy @kept
  if not @history.redo(edit restored) { return }
  @trial = none
  save(restored)
}

fn save(plan: Plan) {
  @had_unreadable_text = @has_unreadable_text
  @store.set(Document.of(plan))
  @known_text = saved_text()
}

fn saved_text() -> Text? { Storage.get(:unsent, "plan") }

// The text of a saved plan that couldn't be read. A save moves it to "plan.unread".
pub fn unreadable_text() -> Text? {
  texts = [
    saved_text(), Storage.get(:unsent, "plan.unread"), Storage.get(:local, "plan"),
    Storage.get(:local, "plan.unread"),
  ]
  texts.filter_map(text => text).first_where(text => document.read_saved(text) is none)
}

fn refuses_stale_change() -> Bool {
  @is_behind = saved_text() != @known_text
  @is_behind
}

task explain_refusal {
  run while @is_behind

  toasts.show(
    "Another tab has changed the plan, so that wasn't done. This is the latest.",
    kind: :warning,
    duration: 12s,
  )
  catch_up()
}

pub fn catch_up() {
  @store.read_again()
  (@known_text, @is_behind) = (saved_text(), false)
}

// Another tab has saved. To undo from here, or to finish a search, would erase its work.
fn follow_other_tab() {
  @known_text = saved_text()
  @history.clear()
  @trial = none
}

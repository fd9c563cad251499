// The plan that's being worked on, with its undo and any trial that isn't saved yet. Each change
// goes through `keep`, and so is one step to undo.
import router
import extra/undo
import ./other_tabs
import ./rules/plan { Plan }
import ./store

pub live kept = store.plan()
var history = undo.History<Plan>.new(100)

// What a search or a drag has got to. It's shown in place of the plan, but isn't saved yet.
var trial: Plan? = none

pub live plan = @trial else @kept
pub live network = @plan.network
pub live has_proposal = @plan.proposal is not none
pub live is_trying = @trial is not none
pub live can_undo = @history.can_undo()
pub live can_redo = @history.can_redo()

task ask_before_leaving {
  run while @is_trying or store.has_failed

  await router.ask_before_leaving("Leave without the changes that aren't saved?")
}

pub fn try_out(take plan: Plan) { @trial = plan }

pub fn drop_trial() { @trial = none }

// Saves a plan in place of the one that's shown, unless that turns out not to be the latest.
pub fn keep(plan: Plan) -> ignorable Bool {
  shown = @trial.take() else copy @kept
  if plan == shown and shown == @kept { return true }
  if other_tabs.refuses_stale_change() { return false }

  // What a search had found is a step of its own, apart from the edit that cuts it short.
  if shown != @kept { @history.record(@kept) }
  if plan != shown { @history.record(shown) }
  save(plan)
  true
}

// A search that's still running is the latest thing to undo, so that just stops it.
pub fn undo() {
  if @is_trying { return drop_trial() }
  if other_tabs.refuses_stale_change() { return }
  var restored = copy @kept
  if @history.undo(edit restored) { save(restored) }
}

pub fn redo() {
  if other_tabs.refuses_stale_change() { return }
  var restored = copy @kept
  if not @history.redo(edit restored) { return }
  @trial = none
  save(restored)
}

fn save(plan: Plan) {
  store.save(plan)
  other_tabs.note_latest_save()
}

// Another tab has saved. To undo from here, or to finish a search, would erase its work.
pub fn follow_other_tab() {
  other_tabs.note_latest_save()
  @history.clear()
  @trial = none
}

// Stops this tab from saving over what another has saved. A tab that's frozen doesn't hear of
// another's saves, so it has to look before each change.
import widgets/toasts
import ./store

// The saved text, as this tab last knew it.
var known_text = store.text()
var is_behind = false

// Call this whenever the tab has saved, or has heard of another's save.
pub fn note_latest_save() { @known_text = store.text() }

// If this is true, the change has to be dropped. She's then told, and shown the latest plan.
pub fn refuses_stale_change() -> Bool {
  @is_behind = store.text() != @known_text
  @is_behind
}

task explain_refusal {
  run while @is_behind

  toasts.show(
    "Another tab has changed the plan, so that wasn't done. This is the latest.",
    kind: :warning,
    duration: 12s,
  )
  catch_up()
}

pub fn catch_up() {
  store.read_again()
  note_latest_save()
  @is_behind = false
}

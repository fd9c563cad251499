// The dialog that every form is in, with its message and its buttons.
import router
import widgets/dialog
import ../other_tabs
import ../rules/problem { Problem }
import ../workspace

// It closes once `save` has succeeded, and otherwise shows the problem. It asks before Escape, a
// reload or a closed tab loses what's typed. It only offers to remove if there's a `remove_label`.
//
// A form that `may_overwrite` saves all its fields, even those that she hasn't touched since it
// opened. So it warns once for each change to the network since then.
pub view FormDialog(
  has_typing: Bool,
  may_overwrite: Bool,
  save_label: Str,
  save: later nonblocking fn() fails Problem,
  remove_label: Str? = none,
  on.remove,
  on.close,
  children: view(),
  ...dialog,
) {
  // The network as it was when the form opened, or when she was last warned.
  var seen = workspace.network
  var message: Text? = none

  fn check_unchanged() {
    other_tabs.catch_up()
    if workspace.network == @seen { return }
    @seen = workspace.network
    fail Problem {
      message: "The network has changed since you opened this, perhaps in another tab. Going on may overwrite that. Press again to go on, or cancel to see it.",
    }
  }

  fn finish_with(change: fn() fails Problem) {
    {
      if may_overwrite { check_unchanged() }
      change()
      on.close()
    } catch problem {
      @message = problem.message
    }
  }

  task ask_before_leaving {
    run while has_typing

    await router.ask_before_leaving("Discard what you've typed?")
  }

  action leave() {
    skip if running

    if not has_typing
        or await dialog.confirm(
          "Discard what you've typed?",
          accept: "Discard",
          decline: "Keep editing",
        ) {
      await on.close()
    }
  }

  <dialog.AlertDialog ... on.close={leave()}>
    <form on.submit={finish_with(() => save())}>
      children()
      if @message is some(text) { <p class="alert danger" role="alert">{text}</p> }
      <footer>
        if remove_label is some(label) {
          <button
            type="button"
            class="ghost danger remove"
            on.click={finish_with(() => on.remove())}
          >
            {label}
          </button>
        }
        <button type="button" on.click={on.close()}>"Cancel"</button>
        <button class="primary">{save_label}</button>
      </footer>
    </form>
  </dialog.AlertDialog>
}

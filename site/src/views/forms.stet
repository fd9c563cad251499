// What the dialogs for editing share.
import router
import widgets/dialog
import ../other_tabs
import ../rules/line_draft { Problem }
import ../rules/network { Network }
import ../workspace

// The network as it was when the form opened, or when she was last warned.
var seen = Network {}

pub fn begin() { @seen = workspace.network }

// A form saves all its fields, even those that still hold what they did when it opened. So this
// fails once for each change to the network since then.
pub fn check_unchanged() {
  other_tabs.catch_up()
  if workspace.network == @seen { return }
  @seen = workspace.network
  fail Problem {
    message: "The network has changed since you opened this, perhaps in another tab. Going on may overwrite that. Press again to go on, or cancel to see it.",
  }
}

// A dialog that asks before Escape, a reload or a closed tab loses what's typed in it.
pub view FormDialog(has_typing: Bool, on.close, children: view(), ...dialog) {
  task ask_before_leaving {
    run while has_typing

    await router.ask_before_leaving("Discard what you've typed?")
  }

  action leave() {
    skip if running

    if not has_typing
        or await dialog.confirm(
          "Discard what you've typed?",
          accept: "Discard",
          decline: "Keep editing",
        ) {
      await on.close()
    }
  }

  <dialog.AlertDialog ... on.close={leave()}>children()</dialog.AlertDialog>
}

// A hub's heading, which opens a dialog to rename it.
import ../changes
import ./forms { FormDialog }

pub view HubName(hub: Str) {
  var is_renaming = false

  <h2>
    <button class="plain" data-tip="Rename this hub" on.click={@is_renaming = true}>{hub}</button>
  </h2>
  if @is_renaming { <RenameForm hub={hub} on.close={@is_renaming = false}/> }
}

// This form can't overwrite another tab's change, since it saves only the name, and puts that into
// the latest plan.
view RenameForm(hub: Str, on.close) {
  var name: Text = hub

  <FormDialog
    aria-label="Rename {hub}"
    has_typing={@name != hub}
    may_overwrite={false}
    save_label="Rename"
    save={() => changes.rename_hub(hub, @name)}
    on.close={on.close()}
  >
    <label>"Name of the hub" <input autofocus value={edit @name}/></label>
  </FormDialog>
}

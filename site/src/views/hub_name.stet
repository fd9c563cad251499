// A hub's heading, which opens a dialog to rename it.
import ../changes
import ./forms { FormDialog }

pub view HubName(hub: Str) {
  var is_renaming = false

  <h2>
    <button class="plain" data-tip="Rename this hub" on.click={@is_renaming = true}>{hub}</button>
  </h2>
  if @is_renaming { <RenameForm hub={hub} on.close={@is_renaming = false}/> }
}

view RenameForm(hub: Str, on.close) {
  var name: Text = hub
  var problem: Text? = none

  fn save() {
    changes.rename_hub(hub, @name) catch e {
      @problem = e.message
      return
    }

    on.close()
  }

  <FormDialog aria-label="Rename {hub}" has_typing={@name != hub} on.close={on.close()}>
    <form on.submit={save()}>
      <label>"Name of the hub" <input autofocus value={edit @name}/></label>
      if @problem is some(message) { <p class="alert danger" role="alert">{message}</p> }
      <footer>
        <button type="button" on.click={on.close()}>"Cancel"</button>
        <button class="primary">"Rename"</button>
      </footer>
    </form>
  </FormDialog>
}

// The dialog in which a transfer is entered or corrected.
import ../changes
import ../rules/network { Service }
import ../rules/transfer_draft { TransferDraft }
import ../rules/wording
import ../workspace
import ./forms { FormDialog }

var opened: TransferDraft? = none

pub fn add_transfer(hub: Str) { @opened = TransferDraft { hub } }

pub fn edit_transfer(id: Int) {
  transfer = workspace.network.transfers.first_where(transfer => transfer.id == id) else return
  @opened = TransferDraft.of(workspace.network, transfer)
}

pub view TransferEditor() {
  if @opened is some(first_draft) { <TransferForm first_draft={first_draft}/> }
}

view TransferForm(first_draft: TransferDraft) {
  var draft = first_draft
  live network = workspace.network
  live title = if first_draft.id is none { "Add a transfer" } else { "Edit transfer" }

  fn choose(hub: Text, from: Service?, to: Service?) { @draft.choose(@network, hub, from, to) }

  <FormDialog
    aria-label={@title}
    has_typing={@draft != first_draft}
    may_overwrite={true}
    save_label="Save transfer"
    save={() => changes.revise(@draft.added_to(@network))}
    remove_label={first_draft.id.map(_ => "Remove transfer")}
    on.remove={changes.remove_transfer(first_draft.id else return)}
    on.close={@opened = none}
  >
    <h2>{@title}</h2>
    <div class="form-body">
      <label>
        "Hub"
        <select value={@draft.hub} on.change={choose(value, @draft.from, @draft.to)}>
          for hub in @network.hubs() { <option value={hub}>{hub}</option> }
        </select>
      </label>
      <ServiceField
        label="Arriving on"
        choices={@network.arriving_at(@draft.hub)
          .map(it => (it, wording.coming_from(@network, it)))}
        chosen={@draft.from}
        on.choose={choose(@draft.hub, value, @draft.to)}
      />
      <ServiceField
        label="Leaving on"
        choices={@draft.onward_choices(@network).map(it => (it, wording.going_to(@network, it)))}
        chosen={@draft.to}
        on.choose={choose(@draft.hub, @draft.from, value)}
      />
      <div class="fields">
        <label>"Riders an hour" <input type="number" value={edit @draft.riders}/></label>
        <label>"Walk, min" <input type="number" value={edit @draft.walk}/></label>
      </div>
      if @draft.footpath(@network) is some(path) {
        <p class="muted">
          <small>"Every transfer {wording.footpath(path)} has this walk."</small>
        </p>
      }
      <h3>"Promise a wait"</h3>
      <div class="fields">
        <label>
          "Least wait, min" <input inputmode="numeric" value={edit @draft.least_wait}/>
        </label>
        <label>
          "Longest wait, min" <input inputmode="numeric" value={edit @draft.longest_wait}/>
        </label>
      </div>
      <p class="muted">
        <small>
          "Waits begin after the walk. A blank sets no limit, and two blanks promise nothing."
        </small>
      </p>
    </div>
    <div class="walk-change">
      if @draft.walk_change(@network) is some((was, now)) {
        <p class="warning" role="alert">"Saving changes this walk from {was} min to {now}."</p>
      }
    </div>
  </FormDialog>
}

view ServiceField(
  label: Str,
  choices: List<(Service, Text)>,
  chosen: Service?,
  on.choose: Service?,
) {
  live position: Int? = choices.find_where(choice => choice.0 == chosen)

  <label>
    {label}
    <select value={@position} on.change={on.choose(value.map(at => choices[at].0))}>
      <option value="">"Choose…"</option>
      for at, choice in choices key at { <option value="{at}">{choice.1}</option> }
    </select>
  </label>
}

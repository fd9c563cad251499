// The dialog in which a line is entered or corrected.
import ../changes
import ../rules/clock
import ../rules/line { Kind, color_count }
import ../rules/line_draft { LineDraft }
import ../rules/wording
import ../workspace
import ./forms { FormDialog }
import ./stop_fields { StopFields }

var opened: LineDraft? = none

pub fn add_line() { @opened = LineDraft.blank(workspace.network) }

pub fn edit_line(id: Int) {
  @opened = LineDraft.of(workspace.network.line(id) else return)
}

pub view LineEditor() {
  if @opened is some(first_draft) { <LineForm first_draft={first_draft}/> }
}

view LineForm(first_draft: LineDraft) {
  var draft = first_draft
  live title = if first_draft.id is none { "Add a line" } else { "Edit line {first_draft.name}" }

  <FormDialog
    class="editor"
    aria-label={@title}
    has_typing={@draft != first_draft}
    may_overwrite={true}
    save_label="Save line"
    save={() => changes.put_line(@draft.line(workspace.network))}
    remove_label={first_draft.id.map(_ => "Remove line")}
    on.remove={changes.remove_line(first_draft.id else return)}
    on.close={@opened = none}
  >
    <h2>{@title}</h2>
    <div class="form-body">
      <Basics draft={edit @draft}/>
      <StopFields draft={edit @draft}/>
      <Starts draft={edit @draft}/>
    </div>
  </FormDialog>
}

view Basics(edit draft: LineDraft) {
  <div class="fields">
    <label>"Name or number" <input autofocus value={edit @draft.name}/></label>
    <label>
      "Kind"
      <select value={edit @draft.kind}>
        for kind in Kind.all { <option value={kind.name}>{kind.label}</option> }
      </select>
    </label>
    <label>
      "Runs every"
      <select value={edit @draft.headway}>
        for minutes in clock.headways { <option value="{minutes}">"{minutes} min"</option> }
      </select>
    </label>
    <label>"Least turnaround, min" <input type="number" value={edit @draft.turnaround}/></label>
  </div>
  <div class="colors" role="radiogroup" aria-label="Color">
    for color in 0..color_count {
      <input
        type="radio"
        name="color"
        class="color-{color}"
        aria-label="Color {color + 1}"
        checked={@draft.color == color}
        on.change={@draft.color = color}
      />
    }
  </div>
}

view Starts(edit draft: LineDraft) {
  <h3>"Today's timetable"</h3>
  <div class="fields">
    <label>
      "Leaves the first stop at minute" <input type="number" value={edit @draft.start_out}/>
    </label>
    <label>
      "Leaves the last stop at minute" <input type="number" value={edit @draft.start_back}/>
    </label>
  </div>
  <p class="muted needs" role="status">{vehicles_needed(@draft)}</p>
}

fn vehicles_needed(draft: LineDraft) -> Text {
  line = draft.line(workspace.network) catch _ {
    return "Any one departure will do, since the rest follow from it."
  }

  vehicles = wording.vehicles(line, line.vehicles(line.today))
  "A round trip takes {line.round_trip(line.today)} min with its layovers, and needs {vehicles}."
}

// The walking times between platforms, to enter in one place.
import fields
import extra/data_table
import ../changes
import ../rules/network { Footpath, WalkTime }
import ../rules/wording
import ../workspace
import ./steady

data Row { hub: Text, first: Text, second: Text, minutes: Int, transfers: Int }

Row is fields.Fields

fn Row.path(self) -> Footpath { Footpath.between(@hub, @first, @second) }

pub view WalkTable() {
  live rows = workspace.network.footpaths_in_use().map((path, transfers) => Row {
    hub: path.hub,
    first: path.first,
    second: path.second,
    transfers,
    minutes: workspace.network.walk_time(path),
  })

  live columns = [
    data_table.column("hub", "Hub"),
    data_table.column("first", "From platform"),
    data_table.column("second", "To platform"),
    data_table.column("transfers", "Transfers"),
    data_table.column("minutes", "Walk, min", sortable: false),
  ]
  live table = data_table.table(
    @rows,
    row => [row.hub, row.first, row.second].join("\n"),
    @columns,
    default_sort: "hub",
  )

  <data_table.Table
    table={@table}
    label="Walks"
    empty="Each pair of platforms that a transfer uses will be listed here."
  >
    view cell(row, field) {
      if field == "minutes" {
        <WalkField path={row.path()}/>
      } else {
        text = @table.cell_text(row, field)
        if text.is_empty() { <span class="muted">"unnamed"</span> } else { "{text}" }
      }
    }
  </data_table.Table>
  <div class="footnote"><data_table.Footer table={@table}/></div>
  <p class="muted footnote">
    "A walk takes as long each way. A line's platforms are set with its route."
  </p>
}

view WalkField(path: Footpath) {
  require path.first <= path.second

  live entered: WalkTime? = workspace.network.entered_walk(path)

  <span class="walk" on.pointerdown={steady.anchor(event)}>
    if @entered is none { <span class="badge warning">"Assumed"</span> }
    <input
      type="number"
      min="0"
      max="30"
      aria-label="Walk at {path.hub} {wording.footpath(path)}"
      placeholder="{network.assumed_walk}"
      value={@entered}
      on.change={if value is some(minutes) { changes.set_walk(path, minutes) }}
    />
  </span>
}

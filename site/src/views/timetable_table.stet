// Each line's minutes at each stop, today and as proposed.
import fields
import icons { Icon }
import extra/data_table
import ../files
import ../rules/timetable { Entry }
import ../rules/wording
import ../workspace
import ./badge { Badge }

data Row {
  id: Text,
  line_id: Int,
  line: Text,
  toward: Text,
  place: Text,
  today: Text,
  proposed: Text,
  shift: Int,
  stands: Text,
}

Row is fields.Fields

fn row_of(entry: Entry) -> Row {
  Row {
    id: "{entry.line_id} {entry.direction.name} {entry.place}",
    line_id: entry.line_id,
    line: entry.line,
    toward: entry.toward,
    place: entry.place,
    today: wording.minutes_text(entry.today),
    proposed: entry.proposed.map(wording.minutes_text) else "",
    shift: entry.shift,
    stands: match entry.layover {
      some(minutes) => "Ends, {minutes} min layover"
      none => if entry.hold > 0 { "Held {entry.hold} min" } else { "" }
    },
  }
}

pub view TimetableTable() {
  live rows = timetable.entries(workspace.plan).map(row_of)
  live columns = [
    data_table.column("line", "Line", filter: true, also_shows: ["toward"]),
    data_table.column("place", "Stop", filter: true),
    data_table.column("today", "Today", sortable: false, cell_class: "wrap"),
    data_table.column(
      "proposed",
      "Proposed",
      sortable: false,
      hidden: not workspace.has_proposal,
      cell_class: "wrap",
    ),
    data_table.column("shift", "Shift", hidden: not workspace.has_proposal, searchable: false),
    data_table.column("stands", "Standing"),
  ]
  live table = data_table.table(@rows, row => row.id, @columns)

  <data_table.DataTable
    table={@table}
    class="in-pane"
    label="Timetable"
    empty="There are no lines yet."
  >
    view cell(row, field) {
      match field {
        "line" => if workspace.network.line(row.line_id) is some(line) {
          <span><Badge line={line}/>" to {row.toward}"</span>
        }
        "today" => <span class="times">{row.today}</span>
        "proposed" => <span class="times" class.moved={row.shift != 0}>{row.proposed}</span>
        "shift" => "{shift_text(row.shift)}"
        else => "{@table.cell_text(row, field)}"
      }
    }
    view buttons() {
      <button on.click={files.download_timetable()}>
        <Icon name={icons.download}/>"Download CSV"
      </button>
    }
  </data_table.DataTable>
  <p class="muted footnote">"These are departures, except at the end of the line."</p>
}

fn shift_text(minutes: Int) -> Text {
  if minutes == 0 { "" } else if minutes > 0 { "{minutes} later" } else { "{-minutes} earlier" }
}

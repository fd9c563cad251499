// Every transfer in one table, to sort, filter and compare.
import fields
import icons { Icon }
import extra/data_table { DataTable }
import ../display
import ../rules/clock { Connection }
import ../rules/network { Network }
import ../rules/promises
import ../rules/report { Outcome }
import ../rules/wording
import ../workspace
import ./badge { Badge, Change }
import ./promise_note { PromiseNote }
import ./transfer_editor

// This has what the table sorts and searches by. Waits are in seconds.
data Row {
  id: Int,
  name: Text,
  hub: Text,
  riders: Int,
  walk: Int,
  today: Int,
  proposed: Int,
  change: Int,
  result: Text,
  failures: Int,
  risk: Text,
  promise: Text,
}

Row is fields.Fields

fn row_of(network: Network, outcome: Outcome, is_comparing: Bool) -> Row {
  Row {
    id: outcome.id,
    name: wording.transfer_name(network, outcome.transfer),
    hub: outcome.transfer.hub,
    riders: outcome.transfer.riders,
    walk: outcome.today.walk,
    today: outcome.today.average_wait(),
    proposed: outcome.proposed.average_wait(),
    change: outcome.change(),
    result: if is_comparing { outcome.verdict().label } else { "" },
    failures: outcome.proposed.failures(network.delay),
    risk: if outcome.proposed.is_at_risk(network.delay) { "At risk" } else { "Safe" },
    promise: promise_status(outcome),
  }
}

fn promise_status(outcome: Outcome) -> Text {
  promise = outcome.transfer.promise
  if not promise.is_made() { return "None" }
  if promises.keeps(outcome.proposed, promise) { "Kept" } else { "Broken" }
}

pub view TransferTable() {
  live is_comparing = workspace.has_proposal
  live rows = display.outcomes.map(outcome => row_of(workspace.network, outcome, @is_comparing))
  live columns = [
    data_table.column("name", "Transfer"),
    data_table.column("hub", "Hub", filter: true),
    data_table.column("riders", "Riders"),
    data_table.column("walk", "Walk"),
    data_table.column("today", "Today", searchable: false),
    data_table.column("proposed", "Proposed", hidden: not @is_comparing, searchable: false),
    data_table.column("change", "Change", hidden: not @is_comparing, searchable: false),
    data_table.column("failures", "Each wait", searchable: false),
    data_table.column("result", "Result", filter: true, hidden: true),
    data_table.column("risk", "Risk", filter: true, hidden: true),
    data_table.column("promise", "Promise", filter: true, hidden: true, searchable: false),
    data_table.actions_column("Edit"),
  ]
  live table = data_table.table(@rows, row => "{row.id}", @columns)

  <DataTable
    table={@table}
    class="in-pane"
    label="Transfers"
    empty="There are no transfers yet. Add them under each hub's clock."
  >
    view cell(row, field) { <Cell row={row} field={field}/> }
  </DataTable>
  <p class="muted footnote">
    "Waits are minutes on the platform after the walk, averaged over the hour. A red wait fails if the arrival is {workspace.network.delay} min late."
  </p>
}

view Cell(row: Row, field: Str) {
  outcome = display.outcomes.first_where(outcome => outcome.id == row.id) else return

  // She can show these columns when there's no proposal to put in them.
  if field is "proposed" | "change" and not workspace.has_proposal { return }

  match field {
    "name" => <div>
      <Name outcome={outcome}/>
      <PromiseNote transfer={outcome.transfer} meeting={outcome.proposed}/>
    </div>
    "hub" => "{row.hub}"
    "riders" => "{row.riders.with_commas()}"
    "walk" => "{row.walk}"
    "today" => "{wording.in_minutes(row.today)}"
    "proposed" => <b>{wording.in_minutes(row.proposed)}</b>
    "change" => <Change outcome={outcome}/>
    "failures" => <span class="chips">
      for made in outcome.proposed.connections() key made.arrival { <Chip made={made}/> }
    </span>
    "result" => "{row.result}"
    "risk" => "{row.risk}"
    "promise" => "{row.promise}"
    else => <button
      class="ghost icon small"
      aria-label="Edit {row.name} at {row.hub}"
      on.click={transfer_editor.edit_transfer(row.id)}
    >
      <Icon name={icons.pencil}/>
    </button>
  }
}

view Name(outcome: Outcome) {
  (network, from, to) = (workspace.network, outcome.transfer.from, outcome.transfer.to)
  (feeder, onward) = (wording.line_of(network, from), wording.line_of(network, to))

  <span class="name">
    <span><Badge line={feeder}/>" from {feeder.origin(from.direction)}"</span>
    <span><Badge line={onward}/>" to {onward.destination(to.direction)}"</span>
  </span>
}

view Chip(made: Connection) {
  is_fragile = made.fails_with(workspace.network.delay)

  <span
    class="wait-chip"
    class.breaks={is_fragile}
    data-tip="Arrives {clock.minute_text(made.arrival)}, leaves {clock.minute_text(made.departure())}"
  >
    "{made.wait}" if is_fragile { "!" }
  </span>
}

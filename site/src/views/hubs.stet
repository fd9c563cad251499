// A card for each hub, with its clock and its transfers.
import icons { Icon }
import ../display
import ../rules/network { Network, Transfer }
import ../rules/report { Outcome }
import ../rules/waits { Meeting }
import ../rules/wording
import ../workspace
import ./badge { Arrow, Badge, Change }
import ./dial { Dial }
import ./first_steps { FirstSteps }
import ./hub_name { HubName }
import ./promise_note { PromiseNote }
import ./transfer_editor

pub view Hubs() {
  live hubs = workspace.network.hubs()

  if @hubs.is_empty() {
    <FirstSteps/>
  } else {
    <Key/>
    <div class="hubs">
      for hub in @hubs { <Hub hub={hub}/> }
    </div>
  }
}

view Hub(hub: Str) {
  var chosen: Int? = none
  live outcomes = display.outcomes.filter(outcome => outcome.transfer.hub == hub)
  live shown = @outcomes.first_where(outcome => outcome.id == @chosen) else @outcomes.first()

  <section class="hub card" aria-label={hub}>
    <header>
      <HubName hub={hub}/>
      for line in workspace.network.lines if line.stop_at(hub) is not none { <Badge line={line}/> }
    </header>
    <Dial network={workspace.network} timetable={display.timetable} hub={hub} outcome={@shown}/>
    match @shown {
      some(outcome) => <Story outcome={outcome}/>
      none => <p class="moral muted">
        "Nobody changes here yet. Add the transfers that riders make."
      </p>
    }
    <ul class="transfers">
      for outcome in @outcomes {
        <TransferRow
          outcome={outcome}
          is_shown={outcome.id == @shown?.id}
          on.click={@chosen = outcome.id}
        />
      }
    </ul>
    <button
      class="ghost small add"
      aria-label="Add a transfer at {hub}"
      on.click={transfer_editor.add_transfer(hub)}
    >
      <Icon name={icons.plus}/>"Add a transfer"
    </button>
  </section>
}

// Says in words what the wedges on the clock show.
view Story(outcome: Outcome) {
  (network, transfer) = (workspace.network, outcome.transfer)
  meeting = outcome.under(display.version)

  <dl class="story">
    <dt><Badge line={wording.line_of(network, transfer.from)}/>" arrives"</dt>
    <dd>{wording.minutes_text(meeting.arrivals)}</dd>
    <dt><Badge line={wording.line_of(network, transfer.to)}/>" leaves"</dt>
    <dd>{wording.minutes_text(meeting.departures)}</dd>
  </dl>
  <div class="ending">
    <p class="moral">{moral(network, transfer, meeting)}</p>
    <button
      class="ghost icon small"
      aria-label="Edit this transfer at {transfer.hub}"
      data-tip="Edit this transfer"
      on.click={transfer_editor.edit_transfer(transfer.id)}
    >
      <Icon name={icons.pencil}/>
    </button>
  </div>
}

fn moral(network: Network, transfer: Transfer, meeting: Meeting) -> Text {
  delay = network.delay
  var text = "Riders walk {meeting.walk} min"
  if wording.near_miss(meeting) is some(minutes) { text += ", miss one by {minutes} min" }
  text += " and wait {wording.wait_range(meeting)} min."
  if meeting.is_at_risk(delay) {
    text += " A {delay} min delay breaks {meeting.failures(delay)} of {meeting.connections().size}."
  }

  if network.joins_pinned_lines(transfer) { text += " Both lines are pinned." }
  text
}

view TransferRow(outcome: Outcome, is_shown: Bool, on.click) {
  (network, transfer) = (workspace.network, outcome.transfer)
  (feeder, onward) =
    (wording.line_of(network, transfer.from), wording.line_of(network, transfer.to))

  <li>
    <button class="plain transfer" aria-pressed={is_shown} on.click={on.click()}>
      <span class="pair"><Badge line={feeder}/><Arrow/><Badge line={onward}/></span>
      <span class="ends">
        <span>
          "{feeder.origin(transfer.from.direction)} → {onward.destination(transfer.to.direction)}"
        </span>
        <small>{transfer.riders.with_noun("rider", "riders")}</small>
      </span>
      if outcome.under(display.version).is_at_risk(network.delay) {
        <span class="fragile" role="img" aria-label="Fails with a small delay">"!"</span>
      }
      <span class="minutes">
        <b>"{wording.in_minutes(outcome.under(display.version).average_wait())} min"</b>
        if display.version == :proposed { <Change outcome={outcome}/> }
      </span>
      <PromiseNote transfer={transfer} meeting={outcome.under(display.version)}/>
    </button>
  </li>
}

view Key() {
  <ul class="key" aria-label="Key to the clocks">
    <li><i class="dot"></i>"Outbound"</li>
    <li><i class="dot hollow"></i>"Return"</li>
    <li><i class="dot held"></i>"Held at the hub"</li>
    <li><i class="dashes"></i>"Pinned"</li>
    <li><i class="swatch walk"></i>"Walking"</li>
    <li><i class="swatch wait"></i>"Waiting"</li>
    <li><i class="fragile">"!"</i>"Fails with a {workspace.network.delay} min delay"</li>
    <li>"Drag a ring to move its line"</li>
  </ul>
}

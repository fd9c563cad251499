// The figures that a proposal is judged by, each beside today's.
import ../display
import ../rules/limits
import ../rules/promises
import ../rules/report { Totals }
import ../workspace
import ./badge { Arrow }

pub view Summary() {
  live network = workspace.network
  live today = report.totals(display.outcomes, :today, @network.delay)
  live proposed = report.totals(display.outcomes, :proposed, @network.delay)
  live verdicts = report.verdicts(display.outcomes)
  live timetable = workspace.plan.timetable()
  live held = report.minutes_held(@network, @timetable)
  live todays_timetable = limits.todays_timetable(@network)
  live promised = display.promised

  <dl class="summary">
    <Figure label="Average wait" today={average(@today)} proposed={average(@proposed)} unit="min">
      "for {@today.riders.with_commas()} riders an hour"
    </Figure>
    <Figure
      label="Rider-minutes of waiting"
      today={@today.rider_minutes().with_commas()}
      proposed={@proposed.rider_minutes().with_commas()}
    >
      "an hour"
      if @held > 0 { ", plus {@held.with_commas()} held aboard" }
    </Figure>
    <div class="figure">
      <dt>"Transfers"</dt>
      if workspace.has_proposal {
        <dd class="value">
          <b class="gains">{@verdicts.gains}</b><small>" gain "</small>
          <b class="loses">{@verdicts.loses}</b><small>" lose"</small>
        </dd>
        <dd class="note">"and {@verdicts.same} the same"</dd>
      } else {
        <dd class="value"><b>{display.outcomes.size}</b></dd>
        <dd class="note">"at {@network.hubs().size.with_noun("hub", "hubs")}"</dd>
      }
    </div>
    <Figure label="At risk" today="{@today.fragile}" proposed="{@proposed.fragile}">
      "can fail with a {@network.delay} min delay"
    </Figure>
    <Figure
      label="Buses"
      today="{limits.buses_needed(@network, @todays_timetable)}"
      proposed="{limits.buses_needed(@network, @timetable)}"
    >
      "from a fleet of {@network.fleet}"
    </Figure>
    if @promised.made() > 0 {
      <Figure
        label="Promises kept"
        today="{promises.tally(@network, @todays_timetable).kept}"
        proposed="{@promised.kept}"
      >
        "of {@promised.made()}"
      </Figure>
    }
  </dl>
}

fn average(totals: Totals) -> Text { totals.average_wait()?.to_fixed(1) else "–" }

view Figure(label: Str, today: Str, proposed: Str, unit: Str = "", children: view()) {
  <div class="figure">
    <dt>{label}</dt>
    <dd class="value">
      if workspace.has_proposal {
        <span class="was">{today}</span><Arrow/><span class="sr-only">" becomes "</span>
      }
      <b>{proposed}</b>
      if not unit.is_empty() { <small>" {unit}"</small> }
    </dd>
    <dd class="note">children()</dd>
  </div>
}

// Where the work stands, and what to do next.
import icons { Icon }
import locale
import ../changes
import ../display
import ../rules/limits
import ../rules/network { assumed_walk }
import ../rules/report
import ../searching
import ../store
import ../workspace

pub view Advice() {
  live network = workspace.network
  live needed_today = limits.buses_needed(@network, limits.todays_timetable(@network))
  live moved = report.moved_trains_and_school_services(workspace.plan)
  live broken = display.promised.broken

  <div class="advice" role="status">
    if @broken > 0 {
      <p class="loses broken">
        "{@broken.with_noun("promise is", "promises are")} broken "
        if workspace.has_proposal { "in this proposal." } else { "at today's times." }
      </p>
    }
    if searching.search.running {
      <p>"Trying starting minutes and holds at every hub…"</p>
    } else if not @moved.is_empty() {
      <p>"This proposal moves {locale.list(@moved)}, whose times may not be yours to change."</p>
      <button class="small" on.click={pin_and_search()}>
        <Icon name={icons.pin}/>"Pin trains and school services, and search again"
      </button>
    } else if workspace.has_proposal {
      <p>"This proposal keeps every frequency, turnaround and pin, and fits the fleet."</p>
    } else if @needed_today > @network.fleet {
      <p class="loses">
        "Today's timetable needs {@needed_today.with_noun("bus", "buses")}, but the fleet is {@network.fleet}. Enter your fleet, or search for times that fit it."
      </p>
    } else if @network.transfers.is_empty() {
      <p>
        "There's nothing to tune yet. Add the transfers that riders make where your lines meet."
      </p>
    } else {
      <p>
        "These are today's times. Press "
        <b>"Find better times"</b>
        " to shorten the waits at every hub, within your fleet."
      </p>
    }
  </div>
}

fn pin_and_search() {
  if changes.pin_trains_and_school_services() { searching.search() }
}

// Anything that makes the figures below less than they seem.
pub view Warnings() {
  live assumed = workspace.network.footpaths_in_use()
    .count((path, _) => workspace.network.entered_walk(path) is none)

  if store.is_stand_in {
    <p class="alert warning" role="alert">
      "The plan that was saved here can't be read, so this is the sample city or an older plan. You can download yours from More."
    </p>
  }
  if store.is_proposal_left_out {
    <p class="alert warning" role="alert">
      "The saved plan's proposal was left out, since it breaks its limits or changes a hold that isn't at a hub. Search again for a new one."
    </p>
  }
  if display.mistake is some(reason) {
    <p class="alert warning" role="alert">"This plan needs mending: {reason}."</p>
  }
  if @assumed > 0 {
    <p class="alert warning" role="alert">
      "{assumed_walk} min is assumed for {@assumed.with_noun("walk", "walks")} between platforms. Enter the real time under Walks."
    </p>
  }
}

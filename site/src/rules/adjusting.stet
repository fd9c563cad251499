// Changes that the planner makes to a proposal by hand. They keep the same limits as the search.
import ./limits
import ./line { Direction }
import ./plan { Plan }

// Each moves something later by a number of minutes, or earlier if that's negative.
pub type Adjustment = whole_line | start(Direction) | hold(Direction, place: Text)

pub type Refusal = pinned | hold_out_of_range(limit: Int) | needs_a_train | needs_buses(count: Int)

pub fn adjusted(take plan: Plan, line_id: Int, adjustment: Adjustment, minutes: Int) -> Plan {
  network = plan.network
  at = network.position_of(line_id) else return plan
  line = network.lines[at]
  if line.pin is not none { fail Refusal.pinned }

  var timetable = plan.proposal else network.lines.map(limits.resting_timing)
  edit timing = timetable[at]
  match adjustment {
    :whole_line => timing = line.shifted(copy timing, minutes)
    :start(direction) => {
      timing.trip(direction).start =
        (timing.trip(direction).start + minutes).floor_mod(line.headway)
    }
    :hold(direction, place) => {
      hold = timing.trip(direction).hold_at(place) + minutes
      limit = limits.hold_limit(network, line.today.trip(direction), place)
      if hold < 0 or hold > limit { fail Refusal.hold_out_of_range(limit) }
      timing.trip(direction).set_hold(place, hold)
    }
  }

  if not limits.may_run(network, line, timetable[at]) { fail Refusal.needs_a_train }
  if not plan.propose(timetable) {
    fail Refusal.needs_buses(limits.buses_needed(network, timetable))
  }

  // Once everything is back where it began, nothing is being proposed.
  if timetable == limits.todays_timetable(network) { plan.discard_proposal() }
  plan
}

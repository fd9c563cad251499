// Changes that the planner makes to a proposal by hand. They keep the same limits as the search,
// and a step keeps the same promises.
import ./defined
import ./limits { HoldRange }
import ./line { Direction, Line, Timing }
import ./network { Transfer }
import ./plan { Plan }
import ./promises

// Each moves something later by a number of minutes, or earlier if that's negative.
pub type Adjustment = whole_line | start(Direction) | hold(Direction, place: Text)

pub type Refusal =
  | pinned
  | hold_out_of_range(HoldRange)
  | needs_a_train
  | needs_buses(count: Int)
  | breaks_promises(List<Transfer>)

// Whether a timing has had just this one change.
spec fn is_adjusted(
  after: Timing,
  before: Timing,
  line: Line,
  adjustment: Adjustment,
  minutes: Int,
) -> Bool {
  every direction: Direction {
    (now, was) = if direction == :out { (after.out, before.out) } else { (after.back, before.back) }
    is_moved = adjustment == :whole_line or adjustment == :start(direction)
    now.start == (if is_moved { (was.start + minutes).floor_mod(line.headway) } else { was.start })
      and every place: Text {
        now.hold_at(place)
          == was.hold_at(place) + if adjustment == :hold(direction, place) { minutes } else { 0 }
      }
  }
}

pub fn adjusted(take plan: Plan, line_id: Int, adjustment: Adjustment, minutes: Int) -> Plan {
  spec lines = old plan.network.lines
  spec before = old plan.proposal else lines.map(limits.resting_timing)

  // Each line's frequency, turnaround and pin, and the fleet, are all in the network.
  claim if succeeds { identical(result.network, old plan.network) }

  // The line takes the step that she asked for, and no other line moves.
  claim if succeeds and lines.any(line => line.id == line_id) {
    every i, line in lines {
      if line.id == line_id {
        line.pin is none
          and is_adjusted(result.timetable()[i], before[i], line, adjustment, minutes)
      } else {
        result.timetable()[i] == before[i]
      }
    }
  }

  claim if succeeds {
    identical(result, old plan) or (old plan).is_honored_by(result.timetable())
  }

  // A promise that's already broken, or whose times don't fit the fleet, never stops a step.
  claim if fails Refusal.breaks_promises(broken) {
    not broken.is_empty() and every transfer in broken { (old plan).owes(transfer) }
  }

  claim if fails Refusal.needs_buses(count) { count > old plan.network.fleet }
  claim if fails Refusal.pinned {
    lines.any(line => line.id == line_id and line.pin is not none)
  }

  network = plan.network
  at = network.position_of(line_id) else return plan
  line = network.lines[at]
  if line.pin is not none { fail Refusal.pinned }

  began = copy plan
  var timetable = plan.baseline()
  edit timing = timetable[at]
  match adjustment {
    :whole_line => timing = line.shifted(copy timing, minutes)
    :start(direction) => {
      timing.trip(direction).start =
        (timing.trip(direction).start + minutes).floor_mod(line.headway)
    }
    :hold(direction, place) => {
      hold = timing.trip(direction).hold_at(place) + minutes
      range = limits.hold_range(network, line.today.trip(direction), place)
      if not range.has(hold) { fail Refusal.hold_out_of_range(range) }
      timing.trip(direction).set_hold(place, hold)
    }
  }

  prove is_adjusted(timetable[at], before[at], line, adjustment, minutes)
  if not limits.may_run(network, line, timetable[at]) { fail Refusal.needs_a_train }
  if not plan.propose(timetable) {
    fail Refusal.needs_buses(limits.buses_needed(network, timetable))
  }

  // Once everything is back where it began, nothing is being proposed.
  today = limits.todays_timetable(network)
  if today == timetable {
    plan.discard_proposal()
    prove identical(plan.timetable(), today)
  }

  // Either way, the timetable that's shown is the one that was adjusted.
  prove every i in 0..lines.size { plan.timetable()[i] == timetable[i] }
  prove every i in 0..lines.size { i == at or identical(timetable[i], before[i]) }
  prove is_adjusted(plan.timetable()[at], before[at], line, adjustment, minutes)

  check_promises(began, plan)
  plan
}

fn check_promises(began: Plan, ended: Plan) {
  proved require identical(ended.network, began.network)
  claim succeeds == began.is_honored_by(ended.timetable())
  claim if fails {
    fails Refusal.breaks_promises(broken)
      and not broken.is_empty()
      and every transfer in broken { began.owes(transfer) }
  }

  (owed, timetable) = (began.owed_promises(), ended.timetable())
  broken = owed.filter(transfer => not promises.is_kept(began.network, timetable, transfer))
  if not broken.is_empty() { fail Refusal.breaks_promises(broken) }
  prove every transfer in owed { defined.is_kept(began.network, timetable, transfer) }
  prove every transfer in began.network.transfers {
    if began.owes(transfer) { owed.has(transfer) }
  }
}

// Whether one line has today's starts and holds, and each of the others has what it had before.
pub spec fn is_put_back(after: [Timing], before: Plan, line_id: Int) -> Bool {
  after.size == before.network.lines.size and every i, line in before.network.lines {
    after[i] == if line.id == line_id { line.today } else { before.timetable()[i] }
  }
}

// Gives up one line's move. Like a discard, that may break a promise.
pub fn with_line_put_back(take plan: Plan, line_id: Int) -> Plan {
  spec lines = old plan.network.lines
  claim if succeeds { identical(result.network, old plan.network) }
  claim if succeeds { is_put_back(result.timetable(), old plan, line_id) }
  claim if succeeds and lines.any(line => line.id == line_id) {
    (result.proposal is none) == every i, line in lines { result.timetable()[i] == line.today }
  }

  // Nothing stops it but the line's pin, or a proposal that the fleet couldn't run.
  claim (fails Refusal.pinned) == lines.any(line => line.id == line_id and line.pin is not none)
  claim if fails and not fails Refusal.pinned {
    fails Refusal.needs_buses(count) and count > old plan.network.fleet and any left: List<Timing> {
      is_put_back(left, old plan, line_id)
        and (any i, line in lines { left[i] != line.today })
        and count == range_list(0, lines.size).sum(i => limits.buses_on(lines[i], left[i]))
    }
  }

  network = plan.network
  at = network.position_of(line_id) else return plan
  if network.lines[at].pin is not none { fail Refusal.pinned }

  var timetable = plan.timetable()
  timetable[at] = network.lines[at].today

  // Today's times aren't a proposal, so they needn't fit the fleet.
  if timetable == limits.todays_timetable(network) {
    plan.discard_proposal()
  } else if not plan.propose(timetable) {
    fail Refusal.needs_buses(limits.buses_needed(network, timetable))
  }

  plan
}

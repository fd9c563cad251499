// Today's timetable set beside the proposal, transfer by transfer and in total.
import ./defined
import ./limits
import ./line { Line, Timing, Trip }
import ./network { Network, Transfer }
import ./plan { Plan }
import ./promises
import ./waits { Meeting }

pub type Version = today | proposed

pub table Verdict | label: Str {
  gains           | "Gains"
  loses           | "Loses"
  same            | "Same"
}

pub data Outcome { key id: Int, transfer: Transfer, today: Meeting, proposed: Meeting }

pub fn Outcome.under(self, version: Version) -> Meeting {
  claim result == match version {
    :today => @today
    :proposed => @proposed
  }

  if version == :today { @today } else { @proposed }
}

// The seconds that the proposal adds to the average wait. It's negative for a gain.
pub fn Outcome.change(self) -> Int {
  claim defined.average_wait(@today) + result == defined.average_wait(@proposed)

  @proposed.average_wait() - @today.average_wait()
}

pub fn Outcome.verdict(self) -> Verdict {
  claim (result == :gains) == (defined.average_wait(@proposed) < defined.average_wait(@today))
  claim (result == :loses) == (defined.average_wait(@proposed) > defined.average_wait(@today))

  if @change() < 0 { :gains } else if @change() > 0 { :loses } else { :same }
}

// The busiest transfers come first.
pub fn outcomes(plan: Plan) -> List<Outcome> {
  claim is_permutation(result.map(it => it.transfer), plan.network.transfers)
  claim every i in 1..result.size { result[i - 1].transfer.riders >= result[i].transfer.riders }
  claim every it in result {
    it.id == it.transfer.id
      and defined.is_meeting(
        it.today,
        plan.network,
        plan.network.lines.map(line => line.today),
        it.transfer,
      )
      and defined.is_meeting(it.proposed, plan.network, plan.timetable(), it.transfer)
  }

  // Nothing is said to gain or lose until there's a proposal.
  claim if plan.proposal is none {
    every it in result { it.proposed == it.today }
  }

  network = plan.network
  (today, proposed) = (limits.todays_timetable(network), plan.timetable())
  network.transfers.sorted_by(transfer => -transfer.riders).map(transfer => Outcome {
    id: transfer.id,
    transfer,
    today: waits.meeting(network, today, transfer),
    proposed: waits.meeting(network, proposed, transfer),
  })
}

pub data Verdicts { gains: Int, loses: Int, same: Int }

pub fn verdicts(outcomes: [Outcome]) -> Verdicts {
  claim result.gains
    == outcomes.count(it => defined.average_wait(it.proposed) < defined.average_wait(it.today))
  claim result.loses
    == outcomes.count(it => defined.average_wait(it.proposed) > defined.average_wait(it.today))
  claim result.gains + result.loses + result.same == outcomes.size

  Verdicts {
    gains: outcomes.count(it => it.verdict() == :gains),
    loses: outcomes.count(it => it.verdict() == :loses),
    same: outcomes.count(it => it.verdict() == :same),
  }
}

// An hour of some transfers. `waiting` is in rider-seconds, and `fragile` counts the transfers in
// which a delay would break at least one connection.
pub data Totals { riders: Int, waiting: Int, fragile: Int }

pub fn totals(outcomes: [Outcome], version: Version, delay: Int) -> Totals {
  claim result.riders == outcomes.sum(it => it.transfer.riders)
  claim result.waiting
    == outcomes.sum(it => it.transfer.riders * defined.average_wait(it.under(version)))
  claim result.fragile == outcomes.count(it => defined.is_at_risk(it.under(version), delay))

  Totals {
    riders: outcomes.sum(it => it.transfer.riders),
    waiting: outcomes.sum(it => it.transfer.riders * it.under(version).average_wait()),
    fragile: outcomes.count(it => it.under(version).is_at_risk(delay)),
  }
}

// In minutes. It's none if nobody transfers.
pub fn Totals.average_wait(self) -> F64? {
  if @riders == 0 { return none }
  F64(@waiting) / F64(@riders) / 60.0
}

pub fn Totals.rider_minutes(self) -> Int {
  claim if @waiting >= 0 { -30 < result * 60 - @waiting <= 30 }

  (@waiting + 30) / 60
}

pub fn minutes_held(network: Network, timetable: [Timing]) -> Int {
  require timetable.size == network.lines.size
  claim result
    == range_list(0, timetable.size).sum(i => defined.held_aboard(network.lines[i], timetable[i]))

  var total = 0
  for i, line in network.lines { total += waits.minutes_held(line, timetable[i]) }
  total
}

// The names of those that the proposal has moved, and that she hasn't pinned there herself.
pub fn moved_trains_and_school_services(plan: Plan) -> List<Text> {
  timetable = plan.timetable()
  var names = List<Text>()
  for at, line in plan.network.lines {
    if line.kind != :bus and line.pin is none and timetable[at] != line.today {
      names.push(line.name)
    }
  }

  names
}

// The names of the lines whose pins aren't at today's starts and holds.
pub fn pinned_at_other_times(network: Network) -> List<Text> {
  network.lines.filter(line => limits.resting_timing(line) != line.today).map(line => line.name)
}

// The transfers whose promise was kept before a change, and is broken after it.
pub fn newly_broken(before: Plan, after: Plan) -> List<Transfer> {
  claim result == after.network.transfers.filter(transfer => {
    transfer.promise.is_made()
      and not defined.is_kept(after.network, after.timetable(), transfer)
      and keeps_promise(before, transfer.id)
  })

  timetable = after.timetable()
  after.network.transfers.filter(transfer => {
    transfer.promise.is_made()
      and not promises.is_kept(after.network, timetable, transfer)
      and keeps_promise(before, transfer.id)
  })
}

fn keeps_promise(plan: Plan, transfer_id: Int) -> Bool {
  claim result == any it in plan.network.transfers {
    it.id == transfer_id
      and it.promise.is_made()
      and defined.is_kept(plan.network, plan.timetable(), it)
  }

  transfer = plan.network.transfers.first_where(it => it.id == transfer_id) else return false
  transfer.promise.is_made() and promises.is_kept(plan.network, plan.timetable(), transfer)
}

// The names of the lines whose tuned times an edit has changed, other than by pinning them.
pub fn retimed_lines(before: Plan, after: Plan) -> List<Text> {
  // No tuned line's start moves unannounced, and nor does its hold at a stop that it still passes.
  claim every at, line in after.network.lines {
    every old_at, was in before.network.lines {
      (timing, tuned) = (after.timetable()[at], before.timetable()[old_at])
      if line.id == was.id and line.pin is none and tuned != was.today {
        result.has(line.name)
          or (defined.keeps_times(line, timing.out, was, tuned.out)
            and defined.keeps_times(line, timing.back, was, tuned.back))
      }
    }
  }

  (old_timetable, timetable) = (before.timetable(), after.timetable())
  var names = List<Text>()
  for at, line in after.network.lines {
    old_at = before.network.position_of(line.id) else continue
    (was, tuned) = (before.network.lines[old_at], old_timetable[old_at])
    if tuned == was.today or (was.pin is none and line.pin is not none) { continue }
    if is_retimed(line, timetable[at].out, was, tuned.out)
        or is_retimed(line, timetable[at].back, was, tuned.back) {
      names.push(line.name)
    }
  }

  names
}

fn is_retimed(line: Line, trip: Trip, was: Line, tuned: Trip) -> Bool {
  claim result or defined.keeps_times(line, trip, was, tuned)

  trip.start != tuned.start
    or line.time_held(trip) != was.time_held(tuned)
    or line.passed_stops().any(stop => {
      former_name(line, was, stop.place) is some(place)
        and trip.hold_at(stop.place) != tuned.hold_at(place)
    })
}

// What one of the line's stops was called before an edit. It's none if the stop has been added.
fn former_name(line: Line, was: Line, place: Str) -> Text? {
  if was.stop_at(place) is not none { return place }
  if was.stops.size != line.stops.size { return none }
  was.stops[try line.stops.find_where(stop => stop.place == place)].place
}

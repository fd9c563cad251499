// Today's timetable set beside the proposal, transfer by transfer and in total.
import ./limits
import ./line { Timing }
import ./network { Network, Transfer }
import ./plan { Plan }
import ./waits { Meeting }

pub type Version = today | proposed

pub table Verdict | label: Str {
  gains           | "Gains"
  loses           | "Loses"
  same            | "Same"
}

pub data Outcome { key id: Int, transfer: Transfer, today: Meeting, proposed: Meeting }

pub fn Outcome.under(self, version: Version) -> Meeting {
  if version == :today { @today } else { @proposed }
}

// The seconds that the proposal adds to the average wait. It's negative for a gain.
pub fn Outcome.change(self) -> Int { @proposed.average_wait() - @today.average_wait() }

pub fn Outcome.verdict(self) -> Verdict {
  if @change() < 0 { :gains } else if @change() > 0 { :loses } else { :same }
}

// The busiest transfers come first.
pub fn outcomes(plan: Plan) -> List<Outcome> {
  network = plan.network
  (today, proposed) = (limits.todays_timetable(network), plan.timetable())
  network.transfers.sorted_by(transfer => -transfer.riders).map(transfer => Outcome {
    id: transfer.id,
    transfer,
    today: waits.meeting(network, today, transfer),
    proposed: waits.meeting(network, proposed, transfer),
  })
}

// An hour of some transfers. `waiting` is in rider-seconds, and `fragile` counts the transfers in
// which a delay would break at least one connection.
pub data Totals { riders: Int, waiting: Int, fragile: Int }

pub fn totals(outcomes: [Outcome], version: Version, delay: Int) -> Totals {
  Totals {
    riders: outcomes.sum(it => it.transfer.riders),
    waiting: outcomes.sum(it => it.transfer.riders * it.under(version).average_wait()),
    fragile: outcomes.count(it => it.under(version).failures(delay) > 0),
  }
}

// In minutes. It's none if nobody transfers.
pub fn Totals.average_wait(self) -> F64? {
  if @riders == 0 { return none }
  F64(@waiting) / F64(@riders) / 60.0
}

pub fn Totals.rider_minutes(self) -> Int { (@waiting + 30) / 60 }

pub fn minutes_held(network: Network, timetable: [Timing]) -> Int {
  var total = 0
  for i, line in network.lines { total += waits.minutes_held(line, timetable[i]) }
  total
}

// The names of those that the proposal has moved, and that she hasn't pinned there herself.
pub fn moved_trains_and_school_services(plan: Plan) -> List<Text> {
  timetable = plan.timetable()
  var names = List<Text>()
  for at, line in plan.network.lines {
    if line.kind != :bus and line.pin is none and timetable[at] != line.today {
      names.push(line.name)
    }
  }

  names
}

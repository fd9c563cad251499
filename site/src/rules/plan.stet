// A network, and the timetable that's proposed for it. Only this file can change a Plan, so
// neither the search, a handler nor an opened file can make a proposal that breaks the limits.
import ./checks
import ./defined
import ./limits
import ./line { Direction, Line, Timing }
import ./network { Network, Transfer }
import ./promises
import ./waits

pub type Plan { pub readonly network: Network, pub readonly proposal: List<Timing>? = none }
  claim defined.is_sound(@network)
  claim if @proposal is some(timetable) { limits.keeps_limits(@network, timetable) }

pub fn Plan.new(take network: Network) -> Plan {
  require checks.flaw_in(network) is none
  claim identical(result.network, network) and result.proposal is none

  Plan { network }
}

// The proposal, or today's timetable until there is one.
pub fn Plan.timetable(self) -> List<Timing> {
  claim result.size == @network.lines.size
  claim identical(result, @proposal else @network.lines.map(line => line.today))

  @proposal else limits.todays_timetable(@network)
}

// Where a step or a drag sets out from, and a search too if that fits the fleet.
pub fn Plan.baseline(self) -> List<Timing> {
  claim identical(result, @proposal else @network.lines.map(limits.resting_timing))

  @proposal else limits.resting_timetable(@network)
}

// Whether a search, a step or a drag that sets out from this plan has to keep a transfer's promise.
pub spec fn Plan.owes(self, transfer: Transfer) -> Bool {
  start = @proposal else @network.lines.map(limits.resting_timing)
  transfer.promise.is_made()
    and limits.keeps_limits(@network, start)
    and defined.is_kept(@network, start, transfer)
}

pub spec fn Plan.is_honored_by(self, timetable: [Timing]) -> Bool {
  every transfer in @network.transfers {
    if @owes(transfer) { defined.is_kept(@network, timetable, transfer) }
  }
}

pub fn Plan.owed_promises(self) -> List<Transfer> {
  claim result == @network.transfers.filter(transfer => @owes(transfer))

  start = @baseline()
  fits = @proposal is not none or limits.is_allowed(@network, start)
  @network.transfers.filter(
    it => it.promise.is_made() and fits and promises.is_kept(@network, start, it)
  )
}

// Makes this the proposal, if it keeps within the limits.
pub fn Plan.propose(edit self, take timetable: List<Timing>) -> Bool {
  claim result == limits.keeps_limits(old @network, timetable)
  claim identical(@network, old @network)
  claim identical(@proposal, if result { some(timetable) } else { old @proposal })

  if not limits.is_allowed(@network, timetable) { return false }
  @proposal = timetable
  true
}

// Takes what a search has found, but only if it keeps the limits and the promises that the search
// owes, and ranks higher.
pub fn Plan.improve(edit self, take found: List<Timing>, owed: [Transfer]) -> Bool {
  proved require every transfer in owed { @network.transfers.has(transfer) }

  spec is_eligible = limits.keeps_limits(old @network, old found)
    and every transfer in owed { defined.is_kept(old @network, old found, transfer) }
  claim identical(@network, old @network)
  claim if result {
    is_eligible and identical(@proposal, some(found))
  } else {
    identical(self, old self)
  }

  // It never keeps fewer promises, and only costs riders more by keeping more.
  claim harm(@network, @timetable()) <= harm(old @network, (old self).timetable())

  // Nothing that's allowed and better is turned down.
  claim if not result and is_eligible { harm(@network, found) >= harm(@network, @timetable()) }

  // She's never left with extra buses when it was offered the same for riders with fewer.
  claim if is_eligible and harm(@network, found) == harm(@network, @timetable()) {
    limits.buses_needed(@network, @timetable()) <= max(
      limits.buses_needed(@network, found),
      limits.buses_needed(@network, limits.todays_timetable(@network)),
    )
  }

  limits.is_allowed(@network, found)
    and owed.all(transfer => promises.is_kept(@network, found, transfer))
    and drawbacks(@network, found) < drawbacks(@network, @timetable())
    and @propose(found)
}

// The promises that a timetable breaks, and then what it costs riders.
spec fn harm(network: Network, timetable: [Timing]) -> (Int, Int) {
  (promises.tally(network, timetable).broken, waits.cost(network, timetable))
}

// What timetables are ranked by, in order: the promises broken, the cost to riders, the buses
// needed beyond today's, and the starts and holds that change.
fn drawbacks(network: Network, timetable: [Timing]) -> (Int, Int, Int, Int) {
  proved require defined.is_sound(network) and timetable.size == network.lines.size

  buses_today = limits.buses_needed(network, limits.todays_timetable(network))
  extra_buses = max(limits.buses_needed(network, timetable) - buses_today, 0)
  var changes = 0
  for at, line in network.lines { changes += line.changes_in(timetable[at]) }
  (promises.tally(network, timetable).broken, waits.cost(network, timetable), extra_buses, changes)
}

pub fn Plan.discard_proposal(edit self) {
  claim identical(@network, old @network) and @proposal is none

  @proposal = none
}

// Edits the network. As much of the proposal as is still allowed carries over, but if the fleet
// can't run what's left, all of it goes.
pub fn Plan.revise(edit self, take network: Network) {
  proved require defined.is_sound(network)
  claim identical(@network, network)

  claim if @proposal is some(timetable) { (old self).carries_over_to(network, timetable) }
  claim if old @proposal is none { @proposal is none }

  // Nothing but the fleet costs her the proposal.
  claim if old @proposal is not none and @proposal is none {
    any timetable: List<Timing> {
      (old self).carries_over_to(network, timetable)
        and range_list(0, timetable.size).sum(i => limits.buses_on(network.lines[i], timetable[i]))
          > network.fleet
    }
  }

  carried = @proposal.map(_ => network.lines.map(line => @carried_timing(network, line)))
  self = Plan { network }
  if carried is some(timetable) { _ = @propose(timetable) }
}

spec fn Plan.carries_over_to(self, network: Network, timetable: [Timing]) -> Bool {
  timetable.size == network.lines.size
    and every i, line in network.lines { @is_carried(line, timetable[i]) }
}

// What the proposal left alone follows her corrections, and no bus loses its tuned starts.
spec fn Plan.is_carried(self, line: Line, timing: Timing) -> Bool {
  every at, was in @network.lines {
    if line.id == was.id and line.pin is none {
      before = @timetable()[at]
      defined.follows_todays_holds(line, timing, was, before)
        and if line.kind != :train and before != was.today {
          defined.has_same_starts(line, timing, before)
        }
    }
  }
}

fn Plan.carried_timing(self, network: Network, line: Line) -> Timing {
  claim limits.may_run(network, line, result) and @is_carried(line, result)

  resting = limits.resting_timing(line)
  at = @network.position_of(line.id) else return resting
  before = @network.lines[at]
  carried = line.carried(before, @timetable()[at])
  proposed = Timing {
    out: limits.with_allowed_holds(network, line.today.out, carried.out),
    back: limits.with_allowed_holds(network, line.today.back, carried.back),
  }

  // A line that the proposal left alone follows any correction to today's times.
  was_moved = @timetable()[at] != before.today
  if was_moved and limits.may_run(network, line, proposed) { proposed } else { resting }
}

// Where a search sets out from. It's none only if no timetable at all fits the fleet.
pub fn Plan.starting_point(self) -> List<Timing>? {
  claim if result is some(timetable) { limits.keeps_limits(@network, timetable) }
  claim if result is none {
    every timetable: List<Timing> { not limits.keeps_limits(@network, timetable) }
  }

  if @proposal is some(timetable) { return timetable }
  resting = limits.resting_timetable(@network)
  if limits.is_allowed(@network, resting) { return resting }
  leanest = limits.leanest_timetable(@network)
  if limits.is_allowed(@network, leanest) { return leanest }

  prove every timetable: List<Timing> { not limits.keeps_limits(@network, timetable) } by {
    if limits.keeps_limits(@network, timetable) {
      limits.leanest_fits_if_any_does(@network, timetable)
    }
  }

  none
}

// What the planner is promised about any proposal, in her own terms.
pub proof fn every_proposal_can_be_run(plan: Plan) {
  require plan.proposal is not none

  spec timetable = plan.timetable()
  spec lines = plan.network.lines
  claim timetable.size == lines.size

  // The buses on all the lines that aren't trains add up to no more than her fleet.
  claim range_list(0, lines.size)
      .sum(i => if lines[i].kind == :train { 0 } else { lines[i].vehicles(timetable[i]) })
    <= plan.network.fleet

  // What she pinned hasn't moved.
  claim every i, line in lines {
    if line.pin is some(pinned) { timetable[i] == pinned }
  }

  // No other train line needs another train, or is held any differently.
  claim every i, line in lines {
    if line.kind == :train and line.pin is none {
      line.vehicles(timetable[i]) <= line.vehicles(line.today)
        and timetable[i].out.holds == line.today.out.holds
        and timetable[i].back.holds == line.today.back.holds
    }
  }

  // Away from the hubs, a line that she hasn't pinned is held just as she entered, each way.
  claim every i, line in lines {
    every place: Text {
      if line.pin is none and not defined.is_hub(plan.network, place) {
        defined.has_same_hold(timetable[i].out, line.today.out, place)
          and defined.has_same_hold(timetable[i].back, line.today.back, place)
      }
    }
  }

  // Any other hold that's longer than today's is at a hub, and within her limit.
  claim every i, line in lines {
    every direction: Direction {
      every place, minutes in timetable[i].trip(direction).holds {
        if line.pin is none and minutes > line.today.trip(direction).hold_at(place) {
          defined.is_hub(plan.network, place) and minutes <= plan.network.max_hold
        }
      }
    }
  }
}

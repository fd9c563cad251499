// Places are known by their names, so a hub's new name has to go everywhere at once.
import unicode
import ./line { Direction, Timing }
import ./line_draft { Problem }
import ./plan { Plan }

pub fn with_hub_renamed(plan: Plan, hub: Str, typed: Str) -> Plan {
  name = unicode.trim(typed)
  if name.is_empty() { fail Problem { message: "A hub needs a name." } }
  if plan.network.places().any(it => it != hub and unicode.name_key(it) == unicode.name_key(name)) {
    fail Problem { message: "There's already a place called {name}." }
  }

  var network = plan.network
  for edit line in network.lines {
    for at in 0..line.stops.size {
      if line.stops[at].place == hub { line.stops[at].place = name }
    }

    line.today = with_holds_moved(copy line.today, hub, name)
    line.pin = line.pin.map(pin => with_holds_moved(pin, hub, name))
  }

  for edit transfer in network.transfers {
    if transfer.hub == hub { transfer.hub = name }
  }

  // Walks are remembered for places that have gone, and one of those may have had this name.
  network.walks.retain(walk => walk.path.hub == hub or walk.path.hub != name)
  for edit walk in network.walks {
    if walk.path.hub == hub { walk.path.hub = name }
  }

  var renamed = Plan(network)
  if plan.proposal is some(timetable) {
    _ = renamed.propose(timetable.map(timing => with_holds_moved(timing, hub, name)))
  }

  renamed
}

fn with_holds_moved(take timing: Timing, from: Str, to: Str) -> Timing {
  for direction in Direction.all {
    edit trip = timing.trip(direction)
    minutes = trip.hold_at(from)
    trip.set_hold(from, 0)
    trip.set_hold(to, minutes)
  }

  timing
}

// A plan as it's saved, in the browser or in a file. What's read may have been edited by hand.
import json { Json }
import ./line { Timing }
import ./network { Footpath, Network }
import ./plan { Plan }

pub data Document { network: Network, proposal: List<Timing>? = none }
pub Document is Json

pub data Unreadable { reason: Text }

pub fn Document.of(plan: Plan) -> Document {
  Document { network: plan.network, proposal: plan.proposal }
}

// A proposal that breaks the limits is left out.
pub fn Document.plan(self) -> Plan {
  var plan = Plan(@network)
  if @proposal is some(timetable) { _ = plan.propose(timetable) }
  plan
}

pub fn read(text: Str) -> Document {
  var document = json.decode<Document>(text) catch e { fail Unreadable { reason: "{e}" } }
  if flaw_in(document.network) is some(reason) { fail Unreadable { reason } }
  document.tidy()
  document
}

pub fn try_read(text: Str) -> Document? {
  read(text) catch _ { return none }
}

// The mistakes that the page's own forms never make, and that the types don't rule out.
fn flaw_in(network: Network) -> Text? {
  if has_repeats(network.lines.map(line => line.id)) { return "two lines have the same id" }
  if has_repeats(network.transfers.map(it => it.id)) { return "two transfers have the same id" }
  for line in network.lines {
    if has_repeats(line.stops.map(stop => stop.place)) {
      return "line {line.name} calls at the same place twice"
    }
  }

  unserved = try network.transfers.first_where(transfer => not network.serves(transfer))
  "transfer {unserved.id} isn't between two lines that meet at {unserved.hub}"
}

fn has_repeats<T: Key + Copy>(items: [T]) -> Bool { Set.of(items).size < items.size }

// Writes timings and footpaths the one way that lets them be compared.
fn Document.tidy(edit self) {
  for edit walk in @network.walks {
    walk.path = Footpath.between(walk.path.hub, walk.path.first, walk.path.second)
  }

  for at, edit line in @network.lines {
    line.today = line.tidied(copy line.today)
    line.pin = line.pin.map(pinned => line.tidied(pinned))
    if edit @proposal is some(timetable) and at < timetable.size {
      timetable[at] = line.tidied(copy timetable[at])
    }
  }
}

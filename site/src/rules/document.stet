// A plan as it's saved, in the browser or in a file. What's read may have been edited by hand.
import json { Json }
import unicode
import ./line { Timing }
import ./network { Footpath, Network }
import ./plan { Plan }
import ./wording

pub data Document { network: Network, proposal: List<Timing>? = none }
pub Document is Json

pub data Unreadable { reason: Text }

pub fn Document.of(plan: Plan) -> Document {
  Document { network: plan.network, proposal: plan.proposal }
}

// A proposal that breaks the limits is left out.
pub fn Document.plan(self) -> Plan {
  var plan = Plan(@network)
  if @proposal is some(timetable) { _ = plan.propose(timetable) }
  plan
}

// Reads a file, which has to pass the checks that the forms make.
pub fn read(text: Str) -> Document {
  claim if succeeds { lists_nothing_twice(result.network) }

  document = decoded(text)
  if entry_mistake(document.network) is some(reason) { fail Unreadable { reason } }
  document
}

// Reads the plan in the browser. That may have come from a file before files were checked as the
// forms are, and it may be her only copy. So it opens with its mistakes, for her to mend.
pub fn read_saved(text: Str) -> Document? {
  var document = decoded(text) catch _ { return none }

  // A walk's second time was never used or shown.
  network = document.network
  document.network.walks = network.walks.filter(it => it.minutes == network.walk_time(it.path))
  document
}

fn decoded(text: Str) -> Document {
  var document = json.decode<Document>(text) catch e { fail Unreadable { reason: "{e}" } }
  document.tidy()
  if flaw_in(document.network) is some(reason) { fail Unreadable { reason } }
  document
}

// The mistakes that would leave a wait or a count with no meaning, and that the types allow.
fn flaw_in(network: Network) -> Text? {
  if first_repeat(network.lines, line => line.id) is not none {
    return "two lines have the same id"
  }

  if first_repeat(network.transfers, transfer => transfer.id) is not none {
    return "two transfers have the same id"
  }

  for line in network.lines {
    if first_repeat(line.stops, stop => stop.place) is not none {
      return "line {line.name} calls at the same place twice"
    }
  }

  unserved = try network.transfers.first_where(transfer => not network.serves(transfer))
  "transfer {unserved.id} isn't between two lines that meet at {unserved.hub}"
}

spec fn lists_nothing_twice(network: Network) -> Bool {
  network.transfers.all_distinct(it => (it.hub, it.from, it.to))
    and network.lines.all_distinct(line => unicode.name_key(line.name))
    and every a in network.walks {
      every b in network.walks { a.path != b.path or a.minutes == b.minutes }
    }
}

// The first thing in a network that the forms wouldn't have let her enter.
pub fn entry_mistake(network: Network) -> Text? {
  claim if result is none { lists_nothing_twice(network) }

  if first_repeat(network.transfers, it => (it.hub, it.from, it.to)) is some(twin) {
    return "a transfer at {twin.hub} is listed twice, so its riders count twice"
  }

  if first_repeat(network.lines, line => unicode.name_key(line.name)) is some(line) {
    return "two lines are called {line.name}"
  }

  places = network.places()
  if first_repeat(places, place => unicode.name_key(place)) is some(place) {
    return "{place} is spelled in two ways"
  }

  if (places + network.lines.map(line => line.name)).any(name => unicode.trim(name).is_empty()) {
    return "a line or a stop has a blank name"
  }

  walk = try network.walks.first_where(it => it.minutes != network.walk_time(it.path))
  "the walk at {walk.path.hub} {wording.footpath(walk.path)} has two different times"
}

// The first item that has the same key as an earlier one.
fn first_repeat<T: Copy, K: Key + Copy + Owned>(items: [T], key: pure fn(T) -> K) -> T? {
  claim (result is none) == items.all_distinct(key)

  var seen = Set<K>()
  for at, item in items {
    invariant every k in seen {
      any before in 0..at { key(items[before]) == k }
    }

    if seen.has(key(item)) { return item }
    seen.add(key(item))
  }

  none
}

// Writes timings and footpaths the one way that lets them be compared.
fn Document.tidy(edit self) {
  for edit walk in @network.walks {
    walk.path = Footpath.between(walk.path.hub, walk.path.first, walk.path.second)
  }

  for at, edit line in @network.lines {
    line.today = line.tidied(copy line.today)
    line.pin = line.pin.map(pinned => line.tidied(pinned))
    if edit @proposal is some(timetable) and at < timetable.size {
      timetable[at] = line.tidied(copy timetable[at])
    }
  }
}

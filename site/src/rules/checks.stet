// The checks on a whole network that comes from outside, and not through the forms.
import unicode
import ./defined
import ./network { Network }
import ./wording

// The mistakes that would leave a wait or a count with no meaning, and that the types allow.
pub fn flaw_in(network: Network) -> Text? {
  claim (result is none) == defined.is_sound(network)

  if first_repeat(network.lines, line => line.id) is not none {
    return "two lines have the same id"
  }

  if first_repeat(network.transfers, transfer => transfer.id) is not none {
    return "two transfers have the same id"
  }

  for line in network.lines {
    if first_repeat(line.stops, stop => stop.place) is not none {
      return "line {line.name} calls at the same place twice"
    }
  }

  for walk in network.walks {
    if walk.path.first > walk.path.second { return "a walk's platforms are out of order" }
    if walk.minutes != network.walk_time(walk.path) {
      return "the walk at {walk.path.hub} {wording.footpath(walk.path)} has two different times"
    }
  }

  unserved = try network.transfers.first_where(transfer => not network.serves(transfer))
  "transfer {unserved.id} isn't between two lines that meet at {unserved.hub}"
}

pub spec fn lists_nothing_twice(network: Network) -> Bool {
  defined.has_no_twins(network.transfers)
    and network.lines.all_distinct(line => unicode.name_key(line.name))
}

// The first thing in a sound network that the forms wouldn't have let her enter.
pub fn entry_mistake(network: Network) -> Text? {
  claim if result is none { lists_nothing_twice(network) }

  if first_repeat(network.transfers, it => (it.hub, it.from, it.to)) is some(twin) {
    return "a transfer at {twin.hub} is listed twice, so its riders count twice"
  }

  if first_repeat(network.lines, line => unicode.name_key(line.name)) is some(line) {
    return "two lines are called {line.name}"
  }

  places = network.places()
  if first_repeat(places, place => unicode.name_key(place)) is some(place) {
    return "{place} is spelled in two ways"
  }

  if (places + network.lines.map(line => line.name)).any(name => unicode.trim(name).is_empty()) {
    return "a line or a stop has a blank name"
  }

  none
}

// The first item that has the same key as an earlier one.
fn first_repeat<T: Copy, K: Key + Copy + Owned>(items: [T], key: pure fn(T) -> K) -> T? {
  claim (result is none) == items.all_distinct(key)

  var seen = Set<K>()
  for at, item in items {
    invariant every k in seen {
      any before in 0..at { key(items[before]) == k }
    }

    if seen.has(key(item)) { return item }
    seen.add(key(item))
  }

  none
}

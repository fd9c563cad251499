// How the page names services, and writes times and waits.
import locale
import ./clock { Pattern }
import ./line { Line }
import ./network { Footpath, Network, Promise, Service, Transfer }
import ./waits { Meeting }

pub fn line_of(network: Network, service: Service) -> read Line {
  network.line(service.line) else panic("a service's line is in the network")
}

pub fn coming_from(network: Network, service: Service) -> Text {
  line = line_of(network, service)
  "{line.name} from {line.origin(service.direction)}"
}

pub fn going_to(network: Network, service: Service) -> Text {
  line = line_of(network, service)
  "{line.name} to {line.destination(service.direction)}"
}

pub fn transfer_name(network: Network, transfer: Transfer) -> Text {
  "{coming_from(network, transfer.from)} → {going_to(network, transfer.to)}"
}

pub fn promises_for(network: Network, transfers: [Transfer]) -> Text {
  names = transfers.map(transfer => "{transfer_name(network, transfer)} at {transfer.hub}")
  noun = if names.size == 1 { "promise" } else { "promises" }
  "the {noun} for {locale.list(names)}"
}

pub fn minutes_text(pattern: Pattern) -> Text { pattern.minutes().map(clock.minute_text).join(" ") }

// Writes seconds as minutes, with a decimal only if one is needed.
pub fn in_minutes(seconds: Int) -> Text {
  if seconds % 60 == 0 { "{seconds / 60}" } else { (F64(seconds) / 60.0).to_fixed(1) }
}

// The shortest and longest of an hour's waits.
pub fn wait_range(meeting: Meeting) -> Text {
  waits = meeting.connections().map(made => made.wait).sorted()
  (shortest, longest) = (waits[0], waits[waits.size - 1])
  if shortest == longest { "{shortest}" } else { "{shortest} to {longest}" }
}

pub fn promised_range(promise: Promise) -> Text {
  match (promise.least, promise.longest) {
    (some(least), some(longest)) if least == longest => "exactly {least} min"
    (some(least), some(longest)) => "{least} to {longest} min"
    (some(least), none) => "at least {least} min"
    (none, some(longest)) => "at most {longest} min"
    (none, none) => "any wait"
  }
}

// By how little riders miss the departure before the one that they catch, if it's by very little.
pub fn near_miss(meeting: Meeting) -> Int? {
  closest = try meeting.connections().map(made => meeting.departures.headway - made.wait).min()
  if closest <= 3 { closest } else { none }
}

pub fn vehicles(line: Line, count: Int) -> Text {
  if line.uses_buses() {
    count.with_noun("bus", "buses")
  } else {
    count.with_noun("train", "trains")
  }
}

pub fn platform(name: Str) -> Text {
  if name.is_empty() { "the unnamed platform" } else { "platform {name}" }
}

pub fn footpath(path: Footpath) -> Text {
  if path.first == path.second {
    "on {platform(path.first)}"
  } else {
    "between {platform(path.first)} and {platform(path.second)}"
  }
}

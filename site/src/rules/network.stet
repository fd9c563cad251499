// All that the planner enters: her lines, the transfers between them, the walks and the limits.
import json { Json }
import ./defined
import ./line { Direction, Line, Name, Riders, longest_hold }

// This stands in for a walk that hasn't been entered, as after a line moves to another platform.
pub const assumed_walk = 5

pub type WalkTime = Int where 0 <= it <= 30, "must be 0 to 30 minutes"
pub type PromisedWait = Int where 0 <= it <= 59, "must be 0 to 59 minutes"
pub type Fleet = Int where 0 <= it <= 9999, "must be 0 to 9,999 buses"
pub type HoldLimit = Int where 0 <= it <= longest_hold, "must be 0 to 15 minutes"
pub type Delay = Int where 1 <= it <= 5, "must be 1 to 5 minutes"

// How many arrivals in every four the search expects to be late.
pub table Caution | label: Str    | late_in_four: Int {
  punctual        | "No trips"    | 0
  usual           | "1 trip in 4" | 1
  wary            | "1 trip in 2" | 2
}

// One direction of a line, which is named by its id.
pub data Service { line: Int, direction: Direction }

// The waits that riders are promised, ends included. A blank sets no limit on that side.
pub data Promise { least: PromisedWait? = none, longest: PromisedWait? = none }
  where (least else 0) <= (longest else 59), "can't have its least wait above its longest"

// Two blanks promise nothing.
pub fn Promise.is_made(self) -> Bool {
  claim result == not (@least is none and @longest is none)

  @least is not none or @longest is not none
}

// `riders` make this change every hour, spread evenly over the arrivals.
pub data Transfer {
  key id: Int,
  hub: Name,
  from: Service,
  to: Service,
  riders: Riders,
  promise: Promise = Promise {},
}

// Two platforms at a hub, in alphabetical order, since the walk takes as long each way.
pub data Footpath { hub: Name, first: Text, second: Text }

pub fn Footpath.between(hub: Name, a: Str, b: Str) -> Footpath {
  claim defined.joins(result, hub, a, b) and result.first <= result.second

  Footpath { hub, first: min(a, b), second: max(a, b) }
}

pub data Walk { path: Footpath, minutes: WalkTime }

pub data Network {
  name: Text = "",
  lines: List<Line> = [],
  transfers: List<Transfer> = [],
  walks: List<Walk> = [],
  fleet: Fleet = 0,
  max_hold: HoldLimit = 3,
  delay: Delay = 2,
  caution: Caution = :usual,
}

pub Network is Json

pub fn Network.position_of(self, line_id: Int) -> Size? {
  @lines.find_where(line => line.id == line_id)
}

pub fn Network.line(self, id: Int) -> read Line? { @lines.first_where(line => line.id == id) }

pub fn Network.next_line_id(self) -> Int { unused_id(@lines.map(line => line.id)) }

pub fn Network.next_transfer_id(self) -> Int { unused_id(@transfers.map(transfer => transfer.id)) }

// A file may have any ids, so there may be no room above its highest.
fn unused_id(ids: [Int]) -> Int {
  claim not ids.has(result)

  var id = ids.size + 1
  while ids.has(id) { id += 1 }
  id
}

// Every place where a line calls, each once.
pub fn Network.places(self) -> List<Text> {
  claim every place: Text {
    result.has(place) == any line in @lines { defined.calls_at(line, place) }
  }

  var places = Set<Text>()
  for at, line in @lines {
    invariant every place: Text {
      places.has(place) == any done in 0..at { defined.calls_at(@lines[done], place) }
    }

    spec before = places
    for next, stop in line.stops {
      invariant every place: Text {
        places.has(place)
          == (before.has(place) or any done in 0..next { line.stops[done].place == place })
      }

      places.add(stop.place)
    }
  }

  places.keys()
}

// A hub is any place where two lines meet.
pub fn Network.is_hub(self, place: Str) -> Bool {
  claim result == defined.is_hub(self, place)

  @lines.count(line => line.stops.any(stop => stop.place == place)) >= 2
}

pub fn Network.hubs(self) -> List<Text> {
  claim every place: Text { result.has(place) == defined.is_hub(self, place) }

  @places().filter(place => @is_hub(place))
}

fn Network.services(self, is_wanted: fn(Line, Direction) -> Bool) -> List<Service> {
  var services = List<Service>()
  for line in @lines {
    for direction in Direction.all {
      if is_wanted(line, direction) { services.push(Service { line: line.id, direction }) }
    }
  }

  services
}

pub fn Network.arriving_at(self, hub: Str) -> List<Service> {
  claim every service: Service {
    result.has(service) == defined.sets_down(@lines, service, hub)
  }

  @services((line, way) => line.stop_at(hub) is not none and line.origin(way) != hub)
}

pub fn Network.leaving(self, hub: Str) -> List<Service> {
  claim every service: Service {
    result.has(service) == defined.picks_up(@lines, service, hub)
  }

  @services((line, way) => line.stop_at(hub) is not none and line.destination(way) != hub)
}

// Whether one line does arrive at the transfer's hub, and another does leave it.
pub fn Network.serves(self, transfer: Transfer) -> Bool {
  claim result == defined.is_served(@lines, transfer)

  transfer.from.line != transfer.to.line
    and @arriving_at(transfer.hub).has(transfer.from)
    and @leaving(transfer.hub).has(transfer.to)
}

pub fn Network.joins_pinned_lines(self, transfer: Transfer) -> Bool {
  claim result == defined.joins_pinned_lines(@lines, transfer)

  @lines.all(
    line => line.pin is not none or (line.id != transfer.from.line and line.id != transfer.to.line)
  )
}

// The platforms that riders walk between, to change from one line to another.
pub fn Network.footpath(self, hub: Name, from: Service, to: Service) -> Footpath? {
  off = try (try @line(from.line)).stop_at(hub)
  on = try (try @line(to.line)).stop_at(hub)
  Footpath.between(hub, off.platform, on.platform)
}

// How many transfers use each footpath.
pub fn Network.footpaths_in_use(self) -> Map<Footpath, Int> {
  var uses = Map<Footpath, Int>()
  for transfer in @transfers {
    uses.get_or_insert(@footpath(transfer.hub, transfer.from, transfer.to) else continue, 0) += 1
  }

  uses
}

pub fn Network.entered_walk(self, path: Footpath) -> WalkTime? {
  @walks.first_where(walk => walk.path == path)?.minutes
}

pub fn Network.walk_time(self, path: Footpath) -> WalkTime { @entered_walk(path) else assumed_walk }

pub fn Network.set_walk(edit self, path: Footpath, minutes: WalkTime) {
  proved require path.first <= path.second
  claim identical(self, Network { ..old self, walks: @walks })
  claim if defined.walks_agree(old @walks) { defined.walks_agree(@walks) }
  claim @entered_walk(path) == minutes
  claim every other: Footpath {
    other == path or @entered_walk(other) == (old self).entered_walk(other)
  }

  if @entered_walk(path) is none { @walks.push(Walk { path, minutes }) }

  // A file may list a walk twice, with the same time.
  for edit walk in @walks {
    if walk.path == path { walk.minutes = minutes }
  }
}

// Adds a line, or replaces the one that has its id. Transfers that it no longer serves go.
pub fn Network.put_line(edit self, take line: Line) {
  claim identical(self, Network { ..old self, lines: @lines, transfers: @transfers })
  claim @lines.has(line)
  claim every other in old @lines { other.id == line.id or @lines.has(other) }
  claim @transfers == (old @transfers).filter(transfer => defined.is_served(@lines, transfer))
  claim if defined.is_sound(old self) and line.stops.all_distinct(stop => stop.place) {
    defined.is_sound(self)
  }

  if @position_of(line.id) is some(at) { @lines[at] = line } else { @lines.push(line) }
  @drop_unserved_transfers()
}

pub fn Network.remove_line(edit self, id: Int) {
  claim identical(self, Network { ..old self, lines: @lines, transfers: @transfers })
  claim identical(@lines, (old @lines).filter(line => line.id != id))
  claim @transfers == (old @transfers).filter(transfer => defined.is_served(@lines, transfer))
  claim if defined.is_sound(old self) { defined.is_sound(self) }

  @lines.retain(line => line.id != id)
  @drop_unserved_transfers()
}

fn Network.drop_unserved_transfers(edit self) {
  claim identical(self, Network { ..old self, transfers: @transfers })
  claim @transfers == (old @transfers).filter(transfer => defined.is_served(@lines, transfer))

  @transfers = @transfers.filter(transfer => @serves(transfer))
}

// Adds a transfer, or replaces the one that has its id.
pub fn Network.put_transfer(edit self, take transfer: Transfer) {
  claim identical(self, Network { ..old self, transfers: @transfers })
  claim @transfers.has(transfer)
  claim every other in old @transfers { other.id == transfer.id or @transfers.has(other) }
  claim if defined.is_sound(old self) and defined.is_served(@lines, transfer) {
    defined.is_sound(self)
  }

  match @transfers.find_where(other => other.id == transfer.id) {
    some(at) => @transfers[at] = transfer
    none => @transfers.push(transfer)
  }
}

pub fn Network.remove_transfer(edit self, id: Int) {
  claim identical(self, Network { ..old self, transfers: @transfers })
  claim @transfers == (old @transfers).filter(transfer => transfer.id != id)
  claim if defined.is_sound(old self) { defined.is_sound(self) }

  @transfers.retain(transfer => transfer.id != id)
}

// Whether another transfer is between the same two services at the same hub.
pub fn Network.has_twin_of(self, transfer: Transfer) -> Bool {
  @transfers.any(other => {
    other.id != transfer.id
      and (other.hub, other.from, other.to) == (transfer.hub, transfer.from, transfer.to)
  })
}

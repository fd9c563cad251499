// How every change is judged. A move gives some lines new times, and counts what that adds to the
// search's totals. It then has to be concluded, which keeps it or puts the old times back.
part of annealing

// The hops round a ring from one up to another, or all of them if those are the same.
data Stretch { ring: Size, from: Size, to: Size }

fn whole_line(ring: Size) -> Stretch { Stretch { ring, from: 0, to: 0 } }

// The lines that have been retimed, with the times that they had, and what that has added to each
// total. The energy here leaves out that of the buses, which `rise` adds.
data Move {
  replaced: List<(Size, Times)> = [],
  is_abandoned: Bool = false,
  breach: Int = 0,
  energy: Int = 0,
  buses: Int = 0,
}

// The line's times with this stretch moved, which trades the holds or layovers at its two ends.
// It's none if either hold would be out of its range.
fn Search.shifted(self, stretch: Stretch, minutes: Int) -> Times? {
  (ring, from, to) = (@model.rings[stretch.ring], stretch.from, stretch.to)
  before = @times[stretch.ring]
  fits = from == to
    or (ring.may_add_to_hold(from, before, minutes) and ring.may_add_to_hold(to, before, -minutes))
  if not fits { return none }

  var times = before, hop = from
  loop {
    times[hop] += minutes
    hop = (hop + 1) % times.size
    if hop == to { return times }
  }
}

// A move may retime each line only once.
fn Search.retime(edit self, edit move: Move, at: Size, take times: Times) {
  @count_around(at, edit move, -1)
  move.replaced.push((at, replace(edit @times[at], times)))
  @count_around(at, edit move, 1)
}

// Adds all that retiming this line can change to a move's totals, or with a sign of -1 takes it
// away.
fn Search.count_around(self, at: Size, edit move: Move, sign: Int) {
  ring = @model.rings[at]
  transfers = ring.links.sum(link => @model.links[link].cost(@times))
  move.energy += sign * (transfers * tie_scale + @own_energy(at))
  move.breach += sign * ring.promised.sum(link => @model.links[link].breach(@times))
  move.buses += sign * ring.buses(@times[at])
}

fn Search.allows(self, move: Move) -> Bool {
  not move.is_abandoned and @buses + move.buses <= @model.fleet
}

// All that a move adds to the energy.
fn Search.rise(self, move: Move) -> Int {
  move.energy + @bus_energy(@buses + move.buses) - @bus_energy(@buses)
}

// Keeps a move if it's allowed and wanted, and otherwise puts its lines back.
fn Search.conclude(edit self, take move: Move, is_wanted: Bool) {
  if @allows(move) and is_wanted {
    @breach += move.breach
    @energy += @rise(move)
    @buses += move.buses
  } else {
    for (at, times) in take move.replaced { @times[at] = times }
  }
}

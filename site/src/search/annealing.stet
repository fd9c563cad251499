// Simulated annealing. It tries small random changes, keeps those that help, and at first keeps
// some that don't, so that it can get out of a dead end. It does that in several rounds.
//
// Nothing here is trusted, since a Plan checks each timetable that it's offered.
import random
import ../rules/defined
import ../rules/line { Direction, Line, Timing, Trip }
import ../rules/network { Network, Transfer }
import ./model { HopId, Model, Times, times_of }

part mending
part moves

const rounds = 24
const steps_for_each_cut = 500

// Steps are slower when there are promises, so it takes fewer, to finish in about the same time.
const steps_for_each_cut_with_promises = 400

// A round cools to this share of its first temperature, and then only takes what helps.
const coldest = 0.008
const cooling_share = 0.85

// Costs are multiplied by this, so that extra buses and changed times only break ties. A Plan ranks
// them in that order, so one bus outweighs every start and hold of the longest line.
const tie_scale = 10_000
const tie_for_an_extra_bus = 200

// `free` has the lines that aren't pinned. `breach`, `energy` and `buses` are those of `times`. The
// breach is the weight of the promises that are broken, and it comes before any energy.
pub type Search {
  lines: List<Line>,
  model: Model,
  free: List<Size>,
  rng: random.Rng,
  round_length: Int,
  hottest: F64,
  steps_taken: Int = 0,
  times: List<Times>,
  breach: Int = 0,
  energy: Int = 0,
  buses: Int = 0,
  best: List<Times>,
  best_score: (Int, Int) = (0, 0),
}

// `start` has to keep the limits, since no step is ever taken outside them. It also has to keep the
// promises that are `owed`.
pub fn Search.new(network: Network, start: [Timing], owed: [Transfer], seed: Int) -> Search {
  proved require defined.is_sound(network)

  model = Model(network, owed)
  var free = List<Size>()
  for at, line in network.lines {
    if line.pin is none { free.push(at) }
  }

  times = List.filled_by(start.size, at => times_of(network.lines[at], start[at]))
  steps = if model.promised.is_empty() {
    steps_for_each_cut
  } else {
    steps_for_each_cut_with_promises
  }

  var search = Search {
    lines: network.lines,
    rng: random.new(seed),
    round_length: steps * free.sum(at => model.rings[at].cuts.size + 1),
    hottest: typical_stake(model) * 0.3,
    best: times,
    model,
    free,
    times,
  }

  search.return_to_best()
  search.best_score = search.score()
  search
}

// The energy between an average transfer's best timing and its worst.
fn typical_stake(model: Model) -> F64 {
  stakes = model.links.sum(link => (link.costs.max() else 0) - (link.costs.min() else 0))
  F64(stakes) * F64(tie_scale) / F64(max(model.links.size, 1))
}

fn Search.score(self) -> (Int, Int) { (@breach, @energy) }

pub fn Search.is_done(self) -> Bool { @steps_taken >= rounds * @round_length }

// How far it has got, from 0 to 1.
pub fn Search.progress(self) -> F64 {
  if @is_done() { 1.0 } else { F64(@steps_taken) / F64(rounds * @round_length) }
}

pub fn Search.best_timetable(self) -> List<Timing> {
  List.filled_by(@lines.size, at => {
    @lines[at].pin else @model.rings[at].timing(@lines[at], @best[at])
  })
}

// Takes up to this many steps, so that a page can draw in between.
pub fn Search.advance(edit self, steps: Int) {
  for _ in 0..steps {
    if @is_done() { return }
    if @steps_taken % @round_length == 0 { @return_to_best() }
    @take_step()
    @steps_taken += 1
    if @score() < @best_score { (@best, @best_score) = (@times, @score()) }
  }
}

// Ends the search by taking back the changes that help nobody. The best timetable is often found
// while it's hot, when whatever makes no difference to riders is still moving at random.
pub fn Search.settle(edit self) {
  @return_to_best()
  loop {
    for at in copy @free {
      timing = @model.rings[at].timing(@lines[at], @times[at])
      for other in alternatives(@lines[at], timing) { @keep_if_better(at, other) }
    }

    if @score() == @best_score { return }
    (@best, @best_score) = (@times, @score())
  }
}

// The timing with all or part of it put back as it is today, or with one direction starting at
// another minute, which may save a bus. Each keeps the limit on holds.
fn alternatives(line: Line, timing: Timing) -> List<Timing> {
  var timings: List<Timing> = [line.today]
  if not line.uses_buses() { return timings }
  for direction in Direction.all {
    (trip, today) = (timing.trip(direction), line.today.trip(direction))
    var trips = List.filled_by(line.headway, start => Trip { ..trip, start })
    trips.push(today)
    for stop in line.passed_stops() {
      var restored = trip
      restored.set_hold(stop.place, today.hold_at(stop.place))
      if restored != trip { trips.push(restored) }
    }

    for other in take trips {
      var changed = timing
      changed.trip(direction) = other
      timings.push(changed)
    }
  }

  timings
}

fn Search.keep_if_better(edit self, at: Size, timing: Timing) {
  var move = Move {}
  @retime(edit move, at, times_of(@lines[at], timing))
  is_better = (move.breach, @rise(move)) < (0, 0)
  @conclude(move, is_better)
}

fn Search.return_to_best(edit self) {
  @times = @best
  @breach = @model.links.sum(link => link.breach(@times))
  @energy = @model.links.sum(link => link.cost(@times)) * tie_scale
  @buses = 0
  for at, ring in @model.rings {
    @energy += @own_energy(at)
    @buses += ring.buses(@times[at])
  }

  @energy += @bus_energy(@buses)
}

fn Search.share_of_round(self) -> F64 { F64(@steps_taken % @round_length) / F64(@round_length) }

// Every other round is hot enough to start afresh, and those between only loosen the best so far.
fn Search.is_hot_round(self) -> Bool { @steps_taken / @round_length % 2 == 0 }

fn Search.temperature(self) -> F64 {
  cooled = @share_of_round() / cooling_share
  if cooled >= 1.0 { return 0.0 }
  first = if @is_hot_round() { @hottest } else { @hottest / 4.0 }
  first * coldest.pow(cooled)
}

// A line's part of the energy, apart from its transfers.
fn Search.own_energy(self, at: Size) -> Int {
  (ring, times) = (@model.rings[at], @times[at])
  ring.hold_cost(times) * tie_scale + ring.changes(times)
}

fn Search.bus_energy(self, buses: Int) -> Int {
  max(buses - @model.buses_today, 0) * tie_for_an_extra_bus
}

fn Search.accepts(edit self, move: Move) -> Bool {
  if move.breach != 0 { return move.breach < 0 }
  rise = @rise(move)
  rise <= 0 or F64(rise) < -@temperature() * (1.0 - @rng.float()).ln()
}

fn Search.take_step(edit self) {
  if not @model.promised.is_empty() {
    if @is_mending() { return @try_mending() }
    if @rng.below(steps_for_each_pull) == 0 { return @try_moving_promised() }
  }

  at = @free[@rng.below(@free.size)]
  if @model.rings[at].cuts.is_empty() or @rng.below(3) == 0 {
    @try_moving_lines(@group_around(at))
  } else {
    @try_moving_stretch(at)
  }
}

// A line, and perhaps some that it meets. Moving them together keeps their connections.
fn Search.group_around(edit self, first: Size) -> List<Size> {
  if @rng.below(50) == 0 { return @free }
  var group: List<Size> = [first]
  while @rng.below(2) == 0 {
    member = group[@rng.below(group.size)]
    link = @model.links[@rng.choice(@model.rings[member].links) else break]
    other = if link.from.ring == member { link.to.ring } else { link.from.ring }
    if @lines[other].pin is none and not group.has(other) { group.push(other) }
  }

  group
}

fn Search.try_moving_lines(edit self, group: [Size]) {
  minutes = @random_minutes()
  var move = Move {}
  for at in group {
    times = @shifted(whole_line(at), minutes) else panic("moving a whole line changes no hold")
    @retime(edit move, at, times)
  }

  is_wanted = @accepts(move)
  @conclude(move, is_wanted)
}

fn Search.try_moving_stretch(edit self, ring: Size) {
  stretch = Stretch { ring, from: @random_cut(ring), to: @random_cut(ring) }
  minutes = @random_minutes()
  var move = Move {}
  @retime(edit move, ring, @shifted(stretch, minutes) else return)
  is_wanted = @allows(move) and @accepts(move)
  @conclude(move, is_wanted)
}

fn Search.random_cut(edit self, at: Size) -> Size {
  @model.rings[at].cuts[@rng.below(@model.rings[at].cuts.size)]
}

// Half of the moves are nudges, and the rest may go anywhere on the clock.
fn Search.random_minutes(edit self) -> Int {
  size = 1 + @rng.below(if @rng.below(2) == 0 { 2 } else { 30 })
  if @rng.below(2) == 0 { size } else { -size }
}

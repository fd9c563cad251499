// The steps that a search takes when there are promises.
//
// The ordinary steps never add to the breach, so alone they'd stop at the first promises that they
// happened to keep. A hot round therefore begins by mending, which ignores riders and may break one
// promise on the way to keeping others. And a line that moves can pull along those that it has
// promises with.
part of annealing

const steps_for_each_pull = 6

// Mending takes every step for this share of the round, so that it keeps the promises in some
// new way. Then it goes on until they're all kept, or it has used this second share.
const shaking_share = 0.005
const mending_share = 0.25

// A broken promise strains by this much, and by up to as much again for the minutes that it's out.
// That leads the way where it takes several holds to keep one.
const strain_of_a_breach = 10
const hottest_strain = 6.0
const coldest_strain = 1.0

// The legs round a ring from one up to another, or all of them if those are the same.
data Stretch { ring: Size, from: Size, to: Size }

// The stretches that have been moved together, and what that has added to each total.
data Pull {
  minutes: Int,
  moved: List<Stretch> = [],
  is_allowed: Bool = false,
  breach: Int = 0,
  strain: Int = 0,
  energy: Int = 0,
  buses: Int = 0,
}

fn Search.is_shaking(self) -> Bool { @share_of_round() < shaking_share }

fn Search.is_mending(self) -> Bool {
  @is_hot_round() and (@is_shaking() or (@breach > 0 and @share_of_round() < mending_share))
}

// Some steps move any line, since it may have a bus to spare.
fn Search.try_mending(edit self) {
  (leg, minutes) = if @breach == 0 or @rng.below(3) == 0 {
    (@random_leg(), @random_minutes())
  } else {
    @move_for_a_broken_promise()
  }

  pull = @pull(leg, minutes)
  heat = hottest_strain * (coldest_strain / hottest_strain).pow(@share_of_round() / mending_share)
  @conclude(pull, @is_shaking() or F64(pull.strain) <= -heat * (1.0 - @rng.float()).ln())
}

fn Search.try_moving_promised(edit self) {
  at = @model.promised[@rng.below(@model.promised.size)]
  leg = if @rng.below(2) == 0 { copy @model.links[at].to } else { copy @model.links[at].from }
  pull = @pull(leg, @random_minutes())
  @conclude(pull, @accepts(pull.breach, pull.energy))
}

fn Search.random_leg(edit self) -> LegId {
  ring = @free[@rng.below(@free.size)]
  LegId { ring, leg: @rng.below(@model.rings[ring].legs.size) }
}

// Half of these move one side of the transfer by just enough to keep it.
fn Search.move_for_a_broken_promise(edit self) -> (LegId, Int) {
  broken = @model.promised.filter(at => @model.links[at].miss(@times) > 0)
  at = broken[@rng.below(broken.size)]
  minutes = if @rng.below(2) == 0 { @random_minutes() } else { @model.links[at].remedy(@times) }
  if @rng.below(2) == 0 {
    (@model.links[at].to, minutes)
  } else {
    (@model.links[at].from, -minutes)
  }
}

// Moves a stretch that has this leg. Wherever a line that has moved has a broken promise, a stretch
// of the other line follows if that would keep it. No line moves twice.
fn Search.pull(edit self, first: LegId, minutes: Int) -> Pull {
  var pull = Pull { minutes }, waiting: List<LegId> = [first]
  while waiting.pop() is some(leg) {
    at = leg.ring
    if @lines[at].pin is not none or pull.moved.any(it => it.ring == at) { continue }
    stretch = @random_stretch(leg, minutes)
    @count_around(at, edit pull, -1)
    @shift(at, stretch.from, stretch.to, minutes)
    pull.moved.push(stretch)
    if not @may_hold(at, stretch.from) or not @may_hold(at, stretch.to) { return pull }
    @count_around(at, edit pull, 1)

    for position in @model.rings[at].promised {
      link = @model.links[position]
      (other, later) = if link.from.ring == at { (link.to, minutes) } else { (link.from, -minutes) }
      if link.miss(@times) > 0 and link.miss(@times, later) == 0 { waiting.push(other) }
    }
  }

  pull.energy += @bus_energy(@buses + pull.buses) - @bus_energy(@buses)
  pull.is_allowed = @buses + pull.buses <= @model.fleet
  pull
}

// The whole line, or a part of it that has this leg. Only a nudge is likely to fit in a hold, so
// for a longer move the part is one direction.
fn Search.random_stretch(edit self, leg: LegId, minutes: Int) -> Stretch {
  ring = leg.ring
  if @model.rings[ring].cuts.is_empty() or @rng.below(3) == 0 {
    return Stretch { ring, from: 0, to: 0 }
  }

  var a: Size = 0, b: Size = @model.rings[ring].legs.size / 2
  if minutes.abs() <= 3 { (a, b) = (@random_cut(ring), @random_cut(ring)) }
  (low, high) = (min(a, b), max(a, b))
  if low <= leg.leg < high {
    Stretch { ring, from: low, to: high }
  } else {
    Stretch { ring, from: high, to: low }
  }
}

// Adds all that moving this line can change to a pull's totals, or with a sign of -1 takes it away.
fn Search.count_around(self, at: Size, edit pull: Pull, sign: Int) {
  pull.breach += sign * @breach_around(at)
  pull.strain += sign * @model.rings[at].promised.sum(link => @strain(link))
  pull.energy += sign * @energy_around(at)
  pull.buses += sign * @model.rings[at].buses(@times[at])
}

// A promise that's owed only strains twice as much, since the way to keeping them all may lead
// through breaking it. Such a timetable is never the best.
fn Search.strain(self, at: Size) -> Int {
  miss = @model.links[at].miss(@times)
  if miss == 0 { return 0 }
  (strain_of_a_breach + min(miss, strain_of_a_breach)) * min(@model.links[at].weight, 2)
}

// Keeps a pull if it's allowed and wanted, and otherwise moves its stretches back.
fn Search.conclude(edit self, pull: Pull, is_wanted: Bool) {
  if pull.is_allowed and is_wanted {
    @breach += pull.breach
    @energy += pull.energy
    @buses += pull.buses
  } else {
    for it in pull.moved { @shift(it.ring, it.from, it.to, -pull.minutes) }
  }
}

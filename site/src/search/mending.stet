// The steps that a search takes when there are promises.
//
// The ordinary steps never add to the breach, so alone they'd stop at the first promises that they
// happened to keep. A hot round therefore begins by mending, which ignores riders and may break one
// promise on the way to keeping others. And a line that moves can pull along those that it has
// promises with.
part of annealing

const steps_for_each_pull = 6

// Mending takes every step for this share of the round, so that it keeps the promises in some
// new way. Then it goes on until they're all kept, or it has used this second share.
const shaking_share = 0.005
const mending_share = 0.25

// A broken promise strains by this much, and by up to as much again for the minutes that it's out.
// That leads the way where it takes several holds to keep one.
const strain_of_a_breach = 10
const hottest_strain = 6.0
const coldest_strain = 1.0

fn Search.is_shaking(self) -> Bool { @share_of_round() < shaking_share }

fn Search.is_mending(self) -> Bool {
  @is_hot_round() and (@is_shaking() or (@breach > 0 and @share_of_round() < mending_share))
}

// Some steps move any line, since it may have a bus to spare.
fn Search.try_mending(edit self) {
  (hop, minutes) = if @breach == 0 or @rng.below(3) == 0 {
    (@random_hop(), @random_minutes())
  } else {
    @move_for_a_broken_promise()
  }

  (move, strain) = @pull(hop, minutes)
  heat = hottest_strain * (coldest_strain / hottest_strain).pow(@share_of_round() / mending_share)
  is_wanted = @is_shaking() or F64(strain) <= -heat * (1.0 - @rng.float()).ln()
  @conclude(move, is_wanted)
}

fn Search.try_moving_promised(edit self) {
  at = @model.promised[@rng.below(@model.promised.size)]
  hop = if @rng.below(2) == 0 { copy @model.links[at].to } else { copy @model.links[at].from }
  (move, _) = @pull(hop, @random_minutes())
  is_wanted = @accepts(move)
  @conclude(move, is_wanted)
}

fn Search.random_hop(edit self) -> HopId {
  ring = @free[@rng.below(@free.size)]
  HopId { ring, hop: @rng.below(@model.rings[ring].hops.size) }
}

// Half of these move one side of the transfer by just enough to keep it.
fn Search.move_for_a_broken_promise(edit self) -> (HopId, Int) {
  broken = @model.promised.filter(at => @model.links[at].miss(@times) > 0)
  at = broken[@rng.below(broken.size)]
  minutes = if @rng.below(2) == 0 { @random_minutes() } else { @model.links[at].remedy(@times) }
  if @rng.below(2) == 0 {
    (@model.links[at].to, minutes)
  } else {
    (@model.links[at].from, -minutes)
  }
}

// Moves a stretch that has this hop. Wherever a line that has moved has a broken promise, a stretch
// of the other line follows if that would keep it. It returns the move, and the strain that it
// adds.
fn Search.pull(edit self, first: HopId, minutes: Int) -> (Move, Int) {
  var move = Move {}, strain = 0, waiting: List<HopId> = [first]
  while waiting.pop() is some(hop) {
    at = hop.ring
    if @lines[at].pin is not none or move.replaced.any(((ring, _)) => ring == at) { continue }
    stretch = @random_stretch(hop, minutes)
    times = @shifted(stretch, minutes) else return (@abandoned(move, at), strain)
    strain -= @strain_around(at)
    @retime(edit move, at, times)
    strain += @strain_around(at)

    for position in @model.rings[at].promised {
      link = @model.links[position]
      (other, later) = if link.from.ring == at { (link.to, minutes) } else { (link.from, -minutes) }
      if link.miss(@times) > 0 and link.miss(@times, later) == 0 { waiting.push(other) }
    }
  }

  (move, strain)
}

// A pull that has met a line which can't follow, and so is never kept. Its totals only decide
// whether `accepts` draws a random number, so counting them another way changes what a seed finds.
fn Search.abandoned(self, take move: Move, at: Size) -> Move {
  @count_around(at, edit move, -1)
  (move.is_abandoned, move.buses) = (true, 0)
  move
}

// The whole line, or a part of it that has this hop. Only a nudge is likely to fit in a hold, so
// for a longer move the part is one direction.
fn Search.random_stretch(edit self, hop: HopId, minutes: Int) -> Stretch {
  ring = hop.ring
  if @model.rings[ring].cuts.is_empty() or @rng.below(3) == 0 { return whole_line(ring) }

  var a: Size = 0, b: Size = @model.rings[ring].hops.size / 2
  if minutes.abs() <= 3 { (a, b) = (@random_cut(ring), @random_cut(ring)) }
  (low, high) = (min(a, b), max(a, b))
  if low <= hop.hop < high {
    Stretch { ring, from: low, to: high }
  } else {
    Stretch { ring, from: high, to: low }
  }
}

fn Search.strain_around(self, at: Size) -> Int {
  @model.rings[at].promised.sum(link => @strain(link))
}

// A promise that's owed only strains twice as much, since the way to keeping them all may lead
// through breaking it. Such a timetable is never the best.
fn Search.strain(self, at: Size) -> Int {
  miss = @model.links[at].miss(@times)
  if miss == 0 { return 0 }
  (strain_of_a_breach + min(miss, strain_of_a_breach)) * min(@model.links[at].weight, 2)
}

// Runs the search a slice at a time, so that the clocks turn as it finds better timetables.
import browser
import tab
import widgets/toasts
import ./display
import ./rules/limits
import ./rules/plan { Plan }
import ./rules/promises
import ./search/annealing { Search }
import ./workspace

const steps_in_a_slice = 6000

// From 0 to 1.
pub var progress = 0.0
var is_asked_to_stop = false

pub action search() {
  skip if running

  claim before workspace.try_out(tried) { identical(tried.network, old workspace.network) }
  claim before workspace.keep(kept) { identical(kept.network, old workspace.network) }
  claim before workspace.try_out(tried) { (old workspace.plan).is_honored_by(tried.timetable()) }
  claim before workspace.keep(kept) { (old workspace.plan).is_honored_by(kept.timetable()) }

  before = workspace.plan
  start = before.starting_point() else return explain_shortage(before)
  var best = copy before
  today = limits.todays_timetable(before.network)
  if start != today { _ = best.propose(start) }
  proof if start == today {
    promises.equal_timetables_keep_the_same(before.network, start, today)
  }

  prove before.is_honored_by(best.timetable())

  owed = before.owed_promises()
  var search = Search(before.network, start, owed, Random.below(1 << 30))
  (@progress, @is_asked_to_stop) = (0.0, false)
  while not search.is_done() and not @is_asked_to_stop {
    invariant identical(best.network, before.network) and before.is_honored_by(best.timetable())

    search.advance(steps_in_a_slice)
    _ = best.improve(search.best_timetable(), owed)
    workspace.try_out(copy best)
    display.show(:proposed)
    @progress = search.progress()
    await pause()

    // The plan has been changed meanwhile, so this search is of something that's gone.
    if not workspace.is_trying { return }
  }

  search.settle()
  _ = best.improve(search.best_timetable(), owed)

  // Showing it first makes the whole search one step to undo.
  workspace.try_out(copy best)
  workspace.keep(best)
  display.show(:proposed)
  if best == before { toasts.show(nothing_better(before)) }
}

// Lets the page draw, and hear her. A browser wakes a hidden tab's timers as seldom as once a
// minute, but doesn't delay its messages.
fn pause() {
  await race(() => await sleep(10ms), () => await until not tab.visible)
  if tab.visible { return }

  channel = MessageChannel()
  channel.port1.start()
  channel.port2.post_message(none)
  _ = await channel.port1.next_message()
  channel.port1.close()
}

// Ends the search early, and keeps the best that it has found.
pub fn finish() { @is_asked_to_stop = true }

fn nothing_better(plan: Plan) -> Text {
  if plan.proposal is none {
    "The search found nothing better than today's timetable."
  } else {
    "The search found nothing better than this proposal."
  }
}

fn explain_shortage(plan: Plan) {
  fewest = limits.buses_needed(plan.network, limits.leanest_timetable(plan.network))
  toasts.show(
    "No timetable fits a fleet of {plan.network.fleet}. With these pins, the lines need at least {fewest.with_noun("bus", "buses")}.",
    kind: :error,
    duration: 12s,
  )
}

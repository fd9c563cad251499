// A plan as it's saved, in the browser or in a file. What's read may have been edited by hand.
import json { Json }
import ./checks
import ./defined
import ./limits
import ./line { Timing }
import ./network { Footpath, Network }
import ./plan { Plan }

pub data Document { network: Network, proposal: List<Timing>? = none }
pub Document is Json

pub data Unreadable { reason: Text }

pub fn Document.of(plan: Plan) -> Document {
  claim identical(result.network, plan.network) and identical(result.proposal, plan.proposal)

  Document { network: plan.network, proposal: plan.proposal }
}

// A proposal that breaks the limits is left out.
pub fn Document.plan(self) -> Plan {
  claim identical(result.network, @network)
  claim identical(
    result.proposal,
    if @proposal is some(timetable) and limits.keeps_limits(@network, timetable) {
      @proposal
    } else {
      none
    },
  )

  var plan = Plan(@network)
  if @proposal is some(timetable) { _ = plan.propose(timetable) }
  plan
}

pub fn Document.is_proposal_left_out(self) -> Bool {
  @proposal is some(timetable) and not limits.is_allowed(@network, timetable)
}

// Reads a file, which has to pass the checks that the forms make.
pub fn read(text: Str) -> Document {
  claim if succeeds {
    defined.is_sound(result.network) and checks.lists_nothing_twice(result.network)
  }

  checked(json.decode_strict<Document>(text) catch e { fail Unreadable { reason: "{e}" } })
}

// Whether it has just the holds that were written, in today's times, the pins and the proposal.
spec fn has_holds_of(now: Document, written: Document) -> Bool {
  now.network.lines.size == written.network.lines.size
    and (every at, line in written.network.lines {
      kept = now.network.lines[at]
      defined.has_same_holds(kept.today, line.today)
        and if line.pin is some(pin) { kept.pin is some(it) and defined.has_same_holds(it, pin) }
    })
    and if written.proposal is some(timetable) {
      now.proposal is some(kept)
        and kept.size == timetable.size
        and every at, timing in timetable { defined.has_same_holds(kept[at], timing) }
    }
}

spec fn has_no_stray_hold(document: Document) -> Bool {
  every at, line in document.network.lines {
    defined.can_hold(line, line.today)
      and (if line.pin is some(pin) { defined.can_hold(line, pin) })
      and if document.proposal is some(timetable) and at < timetable.size {
        defined.can_hold(line, timetable[at])
      }
  }
}

fn checked(written: Document) -> Document {
  claim if succeeds {
    defined.is_sound(result.network) and checks.lists_nothing_twice(result.network)
  }

  claim if succeeds { has_holds_of(result, written) and has_no_stray_hold(written) }

  var document = written
  document.tidy()
  if checks.flaw_in(document.network) is some(reason) { fail Unreadable { reason } }
  if checks.entry_mistake(document.network) is some(reason) { fail Unreadable { reason } }
  if written.stray_hold() is some(reason) { fail Unreadable { reason } }
  document
}

// The first hold that tidying would drop, as a reason to refuse the file.
fn Document.stray_hold(self) -> Text? {
  claim (result is none) == has_no_stray_hold(self)

  for at, line in @network.lines {
    for (timing, part) in [
      (some(line.today), "today's times"),
      (line.pin, "its pin"),
      (@proposal?.get(at), "the proposal"),
    ] {
      place = line.stray_hold(timing else continue) else continue
      return "line {line.name} has a hold at \"{place}\" in {part}, but that isn't one of the stops between its ends"
    }
  }

  none
}

// Reads the plan in the browser. That may have come from a file before files were checked as the
// forms are, and it may be her only copy. So it opens with its mistakes, for her to mend.
pub fn read_saved(text: Str) -> Document? {
  claim if result is some(document) { defined.is_sound(document.network) }

  var document = try json.try_decode<Document>(text)
  document.tidy()

  // A walk's second time was never used or shown.
  network = document.network
  document.network.walks = network.walks.filter(it => it.minutes == network.walk_time(it.path))
  if checks.flaw_in(document.network) is none { document } else { none }
}

// Writes timings and footpaths the one way that lets them be compared.
fn Document.tidy(edit self) {
  claim if has_no_stray_hold(old self) { has_holds_of(self, old self) }

  for edit walk in @network.walks {
    walk.path = Footpath.between(walk.path.hub, walk.path.first, walk.path.second)
  }

  for at, edit line in @network.lines {
    line.today = line.tidied(copy line.today)
    line.pin = line.pin.map(pinned => line.tidied(pinned))
    if edit @proposal is some(timetable) and at < timetable.size {
      timetable[at] = line.tidied(copy timetable[at])
    }
  }
}

// A plan as it's saved, in the browser or in a file. What's read may have been edited by hand.
import json { Json }
import ./checks
import ./defined
import ./limits
import ./line { Timing }
import ./network { Footpath, Network }
import ./plan { Plan }

pub data Document { network: Network, proposal: List<Timing>? = none }
pub Document is Json

pub data Unreadable { reason: Text }

pub fn Document.of(plan: Plan) -> Document {
  claim identical(result.network, plan.network) and identical(result.proposal, plan.proposal)

  Document { network: plan.network, proposal: plan.proposal }
}

// A proposal that breaks the limits is left out.
pub fn Document.plan(self) -> Plan {
  claim identical(result.network, @network)
  claim identical(
    result.proposal,
    if @proposal is some(timetable) and limits.keeps_limits(@network, timetable) {
      @proposal
    } else {
      none
    },
  )

  var plan = Plan(@network)
  if @proposal is some(timetable) { _ = plan.propose(timetable) }
  plan
}

pub fn Document.is_proposal_left_out(self) -> Bool {
  @proposal is some(timetable) and not limits.is_allowed(@network, timetable)
}

// Reads a file, which has to pass the checks that the forms make.
pub fn read(text: Str) -> Document {
  claim if succeeds {
    defined.is_sound(result.network) and checks.lists_nothing_twice(result.network)
  }

  checked(json.decode_strict<Document>(text) catch e { fail Unreadable { reason: "{e}" } })
}

spec fn has_same_holds(now: Timing, written: Timing) -> Bool {
  every place: Text {
    now.out.holds.get(place) == written.out.holds.get(place)
      and now.back.holds.get(place) == written.back.holds.get(place)
  }
}

fn checked(written: Document) -> Document {
  claim if succeeds {
    defined.is_sound(result.network) and checks.lists_nothing_twice(result.network)
  }

  // It has just the holds that were written, in today's times, the pins and the proposal.
  claim if succeeds {
    result.network.lines.size == written.network.lines.size
      and every at, line in written.network.lines {
        now = result.network.lines[at]
        has_same_holds(now.today, line.today)
          and if line.pin is some(pin) { now.pin is some(kept) and has_same_holds(kept, pin) }
      }
  }

  claim if succeeds and written.proposal is some(timetable) {
    result.proposal is some(kept)
      and kept.size == timetable.size
      and every at, timing in timetable { has_same_holds(kept[at], timing) }
  }

  var document = written
  document.tidy()
  if checks.flaw_in(document.network) is some(reason) { fail Unreadable { reason } }
  if checks.entry_mistake(document.network) is some(reason) { fail Unreadable { reason } }
  document
}

// Reads the plan in the browser. That may have come from a file before files were checked as the
// forms are, and it may be her only copy. So it opens with its mistakes, for her to mend.
pub fn read_saved(text: Str) -> Document? {
  claim if result is some(document) { defined.is_sound(document.network) }

  var document = try json.try_decode<Document>(text)
  document.tidy()

  // A walk's second time was never used or shown.
  network = document.network
  document.network.walks = network.walks.filter(it => it.minutes == network.walk_time(it.path))
  if checks.flaw_in(document.network) is none { document } else { none }
}

// Writes timings and footpaths the one way that lets them be compared.
fn Document.tidy(edit self) {
  for edit walk in @network.walks {
    walk.path = Footpath.between(walk.path.hub, walk.path.first, walk.path.second)
  }

  for at, edit line in @network.lines {
    line.today = line.tidied(copy line.today)
    line.pin = line.pin.map(pinned => line.tidied(pinned))
    if edit @proposal is some(timetable) and at < timetable.size {
      timetable[at] = line.tidied(copy timetable[at])
    }
  }
}

// The timetable as it would be printed: the minutes at which each line leaves each of its stops.
import csv
import ./clock { Pattern }
import ./defined
import ./line { Direction, Line, Timing }
import ./plan { Plan }
import ./wording

// At the end of a direction, the times are arrivals, and `layover` is how long the bus then stands.
// With no proposal, `proposed` is none, and the hold and the layover are today's.
pub data Entry {
  line_id: Int,
  line: Text,
  direction: Direction,
  toward: Text,
  place: Text,
  today: Pattern,
  proposed: Pattern?,
  shift: Int,
  hold: Int,
  layover: Int?,
}

// Whether an entry has the line's real times at one of its stops.
spec fn is_entry(entry: Entry, line: Line, proposal: Timing?, stop: Int) -> Bool {
  way = entry.direction
  timing = proposal else line.today
  leaves = defined.departure(line, timing, way, stop)
  0 <= stop < line.stops.size
    and (entry.line_id, entry.line, entry.place) == (line.id, line.name, line.stops[stop].place)
    and entry.toward == line.stops[defined.last_stop(line, way)].place
    and entry.today.headway == line.headway
    and entry.today.time == defined.departure(line, line.today, way, stop)
    and (if entry.proposed is some(it) { it.headway == line.headway and it.time == leaves })
    and entry.hold == leaves - defined.arrival(line, timing, way, stop)
    and entry.layover
      == if stop == defined.last_stop(line, way) { some(line.layover(timing, way)) } else { none }
}

pub fn entries(plan: Plan) -> List<Entry> {
  spec lines = plan.network.lines
  claim result.size == lines.sum(line => 2 * line.stops.size)
  claim every entry in result {
    any at, line in lines {
      any stop in 0..line.stops.size {
        is_entry(entry, line, plan.proposal.map(it => it[at]), stop)
      }
    }
  }

  // Today's times may need more buses than she has, so they're never passed off as a proposal.
  claim every entry in result { (entry.proposed is none) == (plan.proposal is none) }

  var entries = List<Entry>()
  for at, line in plan.network.lines {
    proposal = plan.proposal.map(timetable => timetable[at])
    for direction in Direction.all { entries.append(trip_entries(line, proposal, direction)) }
  }

  entries
}

fn trip_entries(line: Line, proposal: Timing?, direction: Direction) -> List<Entry> {
  claim result.size == line.stops.size
  claim every i, entry in result {
    entry.direction == direction
      and (entry.proposed is none) == (proposal is none)
      and is_entry(entry, line, proposal, defined.stop_after(line, direction, i))
  }

  timing = proposal else line.today
  (today, proposed) = (line.calls(line.today, direction), line.calls(timing, direction))
  List.filled_by(today.size, at => Entry {
    line_id: line.id,
    line: line.name,
    direction,
    toward: line.destination(direction),
    place: today[at].stop.place,
    today: Pattern { time: today[at].departure, headway: line.headway },
    proposed: proposal.map(_ => Pattern { time: proposed[at].departure, headway: line.headway }),
    shift: line.shift_between(today[at].departure, proposed[at].departure),
    hold: proposed[at].departure - proposed[at].arrival,
    layover: if at == today.size - 1 { some(line.layover(timing, direction)) } else { none },
  })
}

pub fn as_csv(plan: Plan) -> Text {
  var sheet = csv.Writer.for_people(',')
  sheet.write_row([
    "Line", "Toward", "Stop", "Event", "Today", "Proposed", "Hold (min)", "Layover (min)",
  ])
  for entry in entries(plan) {
    sheet.write_row([
      entry.line,
      entry.toward,
      entry.place,
      if entry.layover is none { "leaves" } else { "arrives" },
      wording.minutes_text(entry.today),
      entry.proposed.map(wording.minutes_text) else "",
      "{entry.hold}",
      entry.layover.map(minutes => "{minutes}") else "",
    ])
  }

  // Excel needs this mark to read the file as UTF-8.
  "\u{feff}{sheet.take_text()}"
}

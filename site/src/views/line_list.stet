// Each line's starting minutes and buses, with its pin.
import icons { Icon }
import ../changes
import ../rules/clock
import ../rules/line { Direction, Line, Timing }
import ../rules/wording
import ../workspace
import ./badge { Arrow, Badge }

pub view LineList() {
  live timetable = workspace.plan.timetable()

  <section aria-label="Lines">
    <h2>"Lines"</h2>
    <ul class="lines">
      for at, line in workspace.network.lines { <LineRow line={line} timing={@timetable[at]}/> }
    </ul>
  </section>
}

view LineRow(line: Line, timing: Timing) {
  <li class="line">
    <div class="heading">
      <Badge line={line}/>
      <span class="about">
        <b>"{line.origin(:out)} – {line.destination(:out)}"</b>
        <small>"Every {line.headway} min · {vehicles(line, timing)}"</small>
        <small class="starts">
          for direction in Direction.all {
            <Start
              direction={direction}
              today={line.today.trip(direction).start}
              start={timing.trip(direction).start}
            />
          }
          held = line.time_held(timing.out) + line.time_held(timing.back)
          if held > 0 { <span>"held {held} min"</span> }
        </small>
      </span>
      <PinButton line={line}/>
    </div>
  </li>
}

fn vehicles(line: Line, timing: Timing) -> Text {
  (today, proposed) = (line.vehicles(line.today), line.vehicles(timing))
  text = wording.vehicles(line, proposed)
  if today == proposed { text } else { "{text}, was {today}" }
}

view Start(direction: Direction, today: Int, start: Int) {
  <span class="start">
    "{direction.name} "
    if start != today {
      {clock.minute_text(today)} <Arrow/> <span class="sr-only">" becomes "</span>
    }
    <b class.moved={start != today}>{clock.minute_text(start)}</b>
  </span>
}

view PinButton(line: Line) {
  is_pinned = line.pin is not none

  <button
    class="ghost icon pin"
    aria-label="Pin {line.name}"
    aria-pressed={is_pinned}
    data-tip={if is_pinned { "Let the search move it" } else { "Pin at today's times" }}
    on.click={changes.set_pin(line.id, if is_pinned { none } else { some(line.today) })}
  >
    <Icon name={icons.pin}/>
  </button>
}

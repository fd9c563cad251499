// Each line's starting minutes and buses, with its pin.
import icons { Icon }
import ../changes
import ../rules/clock
import ../rules/line { Direction, Line, Timing }
import ../rules/wording
import ../workspace
import ./badge { Arrow, Badge }
import ./line_editor
import ./steppers { Steppers }

pub view LineList() {
  var open_line: Int? = none
  live timetable = workspace.plan.timetable()

  <section aria-label="Lines">
    <header>
      <h2>"Lines"</h2>
      <button class="ghost small" on.click={line_editor.add_line()}>
        <Icon name={icons.plus}/>"Add a line"
      </button>
    </header>
    if workspace.network.lines.is_empty() {
      <p class="muted footnote">"There are no lines yet."</p>
    }
    <ul class="lines">
      for at, line in workspace.network.lines {
        is_open = @open_line == line.id
        <li class="line">
          <div class="heading">
            <button
              class="plain opener"
              aria-label="Tune {line.name}"
              aria-expanded={is_open}
              on.click={@open_line = if is_open { none } else { some(line.id) }}
            >
              <Badge line={line}/>
              <About line={line} timing={@timetable[at]}/>
              <Icon name={icons.chevron_down} class="chevron"/>
            </button>
            <PinButton line={line}/>
          </div>
          if is_open { <Details line={line} timing={@timetable[at]}/> }
        </li>
      }
    </ul>
  </section>
}

view About(line: Line, timing: Timing) {
  held = line.time_held(timing.out) + line.time_held(timing.back)

  <span class="about">
    <b>"{line.origin(:out)} – {line.destination(:out)}"</b>
    <small>"Every {line.headway} min · {vehicles(line, timing)}"</small>
    <small class="starts">
      for direction in Direction.all {
        <Start
          direction={direction}
          today={line.today.trip(direction).start}
          start={timing.trip(direction).start}
        />
      }
      if held > 0 { <span>"held {held} min"</span> }
    </small>
    if line.pin is some(pin) and pin != line.today {
      <small>
        "Pinned at out {clock.minute_text(pin.out.start)}, back {clock.minute_text(pin.back.start)}"
      </small>
    }
  </span>
}

view Details(line: Line, timing: Timing) {
  <div class="details">
    <Steppers line={line} timing={timing}/>
    <div class="row">
      <button
        class="small"
        disabled={line.pin is not none or timing == line.today}
        on.click={changes.put_back(line)}
      >
        "Back to today's times"
      </button>
      <button
        class="small"
        disabled={line.pin is not none}
        on.click={changes.set_pin(line.id, timing)}
      >
        "Pin at these times"
      </button>
      <button class="small" on.click={line_editor.edit_line(line.id)}>"Edit line"</button>
    </div>
  </div>
}

fn vehicles(line: Line, timing: Timing) -> Text {
  (today, proposed) = (line.vehicles(line.today), line.vehicles(timing))
  text = wording.vehicles(line, proposed)
  if today == proposed { text } else { "{text}, was {today}" }
}

view Start(direction: Direction, today: Int, start: Int) {
  <span class="start">
    "{direction.name} "
    if start != today {
      {clock.minute_text(today)} <Arrow/> <span class="sr-only">" becomes "</span>
    }
    <b class.moved={start != today}>{clock.minute_text(start)}</b>
  </span>
}

view PinButton(line: Line) {
  is_pinned = line.pin is not none

  <button
    class="ghost icon pin"
    aria-label="Pin {line.name}"
    aria-pressed={is_pinned}
    data-tip={if is_pinned { "Let the search move it" } else { "Pin at today's times" }}
    on.click={changes.set_pin(line.id, if is_pinned { none } else { some(line.today) })}
  >
    <Icon name={icons.pin}/>
  </button>
}

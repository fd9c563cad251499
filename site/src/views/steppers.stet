// The buttons that move one line by a minute at a time.
import icons { Icon }
import ../rules/adjusting { Adjustment }
import ../rules/clock
import ../rules/limits
import ../rules/line { Direction, Line, Timing }
import ../tuning
import ../workspace
import ./steady

pub view Steppers(line: Line, timing: Timing) {
  <fieldset class="steppers" disabled={line.pin is not none} aria-label="Times of {line.name}">
    <Stepper
      line={line}
      adjustment={:whole_line}
      label="Shift the whole line"
      name="whole line"
      value="±1"
    />
    for direction in Direction.all {
      <TripSteppers line={line} timing={timing} direction={direction}/>
    }
  </fieldset>
}

view TripSteppers(line: Line, timing: Timing, direction: Direction) {
  trip = timing.trip(direction)

  <Stepper
    line={line}
    adjustment={:start(direction)}
    label="Leaves {line.origin(direction)}"
    name="start {direction.name}"
    value={clock.minute_text(trip.start)}
  />
  for stop in line.route(direction) key stop.place {
    if not line.uses_buses() or not line.passes(stop.place) { continue }
    range = limits.hold_range(workspace.network, line.today.trip(direction), stop.place)
    hold = trip.hold_at(stop.place)
    if range.has_a_choice() {
      <Stepper
        line={line}
        adjustment={:hold(direction, stop.place)}
        label="Held at {stop.place}"
        name="hold {direction.name} at {stop.place}"
        value="{hold} min"
      />
    } else if hold > 0 or range.longest > 0 {
      <div class="stepper hold fixed">
        <span>"Held at {stop.place}"</span><output>"{hold} min"</output>
      </div>
    }
  }
  <p class="layover">
    "Stands {line.layover(timing, direction)} min at {line.destination(direction)}, needs {line.turnaround}"
  </p>
}

view Stepper(line: Line, adjustment: Adjustment, label: Str, name: Str, value: Str) {
  is_hold = adjustment is :hold(_, _)
  (less, more) = if is_hold { ("Shorter", "Longer") } else { ("Earlier", "Later") }

  <div class="stepper" class.hold={is_hold} on.pointerdown={steady.anchor(event)}>
    <span>{label}</span>
    <button
      class="icon small"
      aria-label="{less} {name}"
      on.click={tuning.adjust(line, adjustment, -1)}
    >
      <Icon name={icons.minus}/>
    </button>
    <output>{value}</output>
    <button
      class="icon small"
      aria-label="{more} {name}"
      on.click={tuning.adjust(line, adjustment, 1)}
    >
      <Icon name={icons.plus}/>
    </button>
  </div>
}

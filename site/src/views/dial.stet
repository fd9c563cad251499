// A hub's clock face, with a ring for each line and wedges for one transfer's walks and waits.
import ../display
import ../rules/clock { Connection }
import ../rules/line { Line, Timing }
import ../rules/network { Network, Transfer }
import ../rules/report { Outcome }
import ../rules/wording
import ../tuning
import ../workspace
import ./badge { Badge }
import ./face { Band, Lane }
import ./steady

pub view Dial(network: Network, timetable: List<Timing>, hub: Str, outcome: Outcome?) {
  live meeting = outcome?.under(display.version)
  live connections = @meeting?.connections() else []
  live bands = face.bands(network, timetable, hub)

  fn grab(event: PointerEvent) {
    (minute, radius) = locate(event)
    band = @bands.first_where(band => (band.radius - radius).abs() <= band.width / 2.0) else return
    if event.button != 0 { return }
    tuning.grab(network.lines[band.position], minute)
    steady.anchor(event)
  }

  <svg
    class="dial"
    class.can-turn={tuning.can_turn_rings}
    class.turning={tuning.gripped_line is not none}
    viewBox="-172 -172 344 344"
    role="img"
    aria-label="Clock at {hub}"
    on.pointerdown={grab(event)}
    on.pointermove={tuning.turn_to(locate(event).0)}
    on.pointerup={tuning.release()}
    on.pointercancel={tuning.cancel()}
  >
    <Rim/>
    <Wedges connections={@connections}/>
    for band in @bands {
      <Ring band={band} line={network.lines[band.position]} transfer={outcome?.transfer}/>
    }
    for band in @bands {
      line = network.lines[band.position]
      if line.id == outcome?.transfer.from.line {
        <RingName band={band} line={line} is_left={true}/>
      }
      if line.id == outcome?.transfer.to.line {
        <RingName band={band} line={line} is_left={false}/>
      }
    }
    for made in @connections key made.arrival {
      if made.fails_with(network.delay) { <Warning minute={made.departure()}/> }
    }
    if @meeting is some(shown) {
      <text class="wait-figure" y="4">{wording.in_minutes(shown.average_wait())}</text>
      <text class="wait-unit" y="22">"min wait"</text>
    }
  </svg>
}

fn locate(event: PointerEvent) -> (Int, F64) {
  scale = 344.0 / event.width
  face.locate((event.x - event.width / 2.0) * scale, (event.y - event.height / 2.0) * scale)
}

view Rim() {
  <g aria-hidden="true">
    <circle class="plate" r="149"/>
    for minute in 0..60 {
      is_major = minute % 5 == 0
      <line
        class="tick"
        class.major={is_major}
        y1="-147"
        y2={if is_major { -139 } else { -143 }}
        transform="rotate({face.degrees(minute)})"
      />
      if is_major {
        (x, y) = face.point(minute, 161.0)
        <text class="numeral" class.quarter={minute % 15 == 0} x={x} y={y}>
          {minute.zero_pad(2)}
        </text>
      }
    }
  </g>
}

// Waits overlap when the feeder is the more frequent line, so the walks are drawn over them.
view Wedges(connections: List<Connection>) {
  <g>
    for made in connections key made.arrival {
      if made.wait > 0 {
        <path class="wait" d={face.wedge(made.ready(), made.departure())}/>
      }
    }
    for made in connections key made.arrival {
      if made.walk > 0 {
        <path class="walk" d={face.wedge(made.arrival, made.ready())}/>
      }
    }
  </g>
}

view Warning(minute: Int) {
  (x, y) = face.point(minute, 143.0)

  <g class="breaks" transform="translate({x} {y})" aria-hidden="true">
    <circle r="7.5"/>
    <text>"!"</text>
  </g>
}

view Ring(band: Band, line: Line, transfer: Transfer?) {
  is_picked = line.id == transfer?.from.line or line.id == transfer?.to.line

  // On a crowded clock, the picked visits would otherwise be lost in their own track.
  least_size = if is_picked { 10.0 } else { 0.0 }

  <g
    class="ring color-{line.color}"
    class.picked={is_picked}
    class.unpicked={transfer is not none and not is_picked}
    class.pinned={line.pin is not none}
    class.gripped={tuning.gripped_line == line.id}
  >
    <title>"{line.name}: {line.origin(:out)} – {line.destination(:out)}"</title>
    <circle class="grip" r={band.radius} stroke-width={band.width}/>
    <circle class="track" r={band.radius}/>
    for lane in band.lanes {
      is_faint = transfer is some(shown) and lane.service != shown.from and lane.service != shown.to
      <Visits
        lane={lane}
        line={line}
        size={if is_faint { band.width * 0.4 } else { max(band.width * 0.56, least_size) }}
        is_faint={is_faint}
      />
    }
  </g>
}

// A line's name in a top corner, where it hides no visit. Its pointer runs between two numerals.
view RingName(band: Band, line: Line, is_left: Bool) {
  (side, reach) = (if is_left { -1.0 } else { 1.0 }, band.radius / 2.0.sqrt())

  <g class="ring-name color-{line.color}" class.left={is_left}>
    <line x1={side * 160.0} y1="-160" x2={side * reach} y2={-reach}/>
    <foreignObject x={if is_left { -172 } else { 16 }} y="-172" width="156" height="22">
      <div><Badge line={line}/></div>
    </foreignObject>
  </g>
}

// The visits are drawn from the top of the hour, and the lane is then turned, so that it can glide.
view Visits(lane: Lane, line: Line, size: F64, is_faint: Bool) {
  <g class="lane" class.faint={is_faint} style.rotate="{face.degrees(lane.time)}deg">
    for minute in 0..60 by line.headway {
      path = face.arc(minute, minute + lane.hold, lane.radius)
      <path class="visit" d={path} stroke-width={size}/>
      if lane.service.direction == :back {
        <path class="hollow" d={path} stroke-width={size * 0.45}/>
      }
    }
  </g>
}

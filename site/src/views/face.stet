// Where things go on a hub's clock face. The center is at 0, 0 and the top of the hour is up.
import ../rules/line { Direction, Line, Timing }
import ../rules/network { Network, Service }

pub const outer_radius = 136.0
pub const inner_radius = 50.0
const widest_band = 26.0

// A line's ring on the face, with a lane for each direction. `position` is the line's in the
// network.
pub data Band { key id: Int, position: Size, radius: F64, width: F64, lanes: List<Lane> }

// One direction's visits. The first comes at `time` and stays for `hold` minutes.
pub data Lane { key service: Service, radius: F64, time: Int, hold: Int }

pub fn bands(network: Network, timetable: [Timing], hub: Str) -> List<Band> {
  var positions = List<Size>()
  for at, line in network.lines {
    if line.stop_at(hub) is not none { positions.push(at) }
  }

  width = min((outer_radius - inner_radius) / F64(max(positions.size, 1)), widest_band)
  List.filled_by(positions.size, ring => {
    position = positions[ring]
    line = network.lines[position]
    radius = outer_radius - (F64(ring) + 0.5) * width
    lanes = [
      lane(line, timetable[position], :out, hub, radius + width * 0.2),
      lane(line, timetable[position], :back, hub, radius - width * 0.2),
    ]

    Band { id: line.id, position, radius, width, lanes }
  })
}

fn lane(line: Line, timing: Timing, direction: Direction, hub: Str, radius: F64) -> Lane {
  at = line.route(direction).find_where(stop => stop.place == hub) else panic("it calls at the hub")
  call = line.calls(timing, direction)[at]
  today = line.calls(line.today, direction)[at].arrival % line.headway
  Lane {
    service: Service { line: line.id, direction },
    radius,

    // Of the visits in the hour, this is the nearest to today's, so the lane turns the short way.
    time: today + line.shift_between(today, call.arrival),
    hold: call.departure - call.arrival,
  }
}

pub fn degrees(minute: Int) -> Int { minute * 6 }

pub fn point(minute: Int, radius: F64) -> (F64, F64) {
  angle = F64(degrees(minute)).to_radians()
  (rounded(radius * angle.sin()), rounded(-radius * angle.cos()))
}

fn rounded(length: F64) -> F64 { (length * 100.0).round() / 100.0 + 0.0 }

fn point_text(minute: Int, radius: F64) -> Text {
  (x, y) = point(minute, radius)
  "{x} {y}"
}

// The path along a circle between two times that are less than an hour apart.
pub fn arc(from: Int, to: Int, radius: F64) -> Text {
  "M {point_text(from, radius)} {curve(from, to, radius)}"
}

fn curve(from: Int, to: Int, radius: F64) -> Text {
  is_large = if (to - from).abs() > 30 { 1 } else { 0 }
  is_clockwise = if to > from { 1 } else { 0 }
  "A {radius} {radius} 0 {is_large} {is_clockwise} {point_text(to, radius)}"
}

// The path round the part of the face, across all its bands, that's between two times.
pub fn wedge(from: Int, to: Int) -> Text {
  inner_edge = "L {point_text(to, inner_radius)} {curve(to, from, inner_radius)}"
  "{arc(from, to, outer_radius)} {inner_edge} Z"
}

// The whole minute that a point is nearest to, and how far it is from the center.
pub fn locate(x: F64, y: F64) -> (Int, F64) {
  minute = (x.atan2(-y).to_degrees() / 6.0).round().to_int_clamped(-30, 30)
  (minute.floor_mod(60), x.hypot(y))
}

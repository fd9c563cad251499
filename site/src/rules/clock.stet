// Services that repeat round the clock, and the connections between two of them.
//
// A time is a count of minutes from the top of some hour. It may be over 59 or below 0, and only
// becomes a minute on the clock face when it's shown.

pub type Minute = Int where 0 <= it <= 59, "must be a minute from 0 to 59"

// Each of these divides the hour, so a line leaves at the same minutes in every hour.
pub const headways: List<Headway> = [5, 6, 10, 12, 15, 20, 30, 60]

pub type Headway = Int
  where it is 5 | 6 | 10 | 12 | 15 | 20 | 30 | 60, "must be 5, 6, 10, 12, 15, 20, 30 or 60 minutes"

pub fn on_the_clock(time: Int) -> Minute { time.floor_mod(60) }

// Writes a time as a timetable does, such as ":07".
pub fn minute_text(time: Int) -> Text { ":{on_the_clock(time).zero_pad(2)}" }

// Something that happens at `time`, and at every headway before and after that.
pub data Pattern { time: Int, headway: Headway }

pub spec fn Pattern.happens_at(self, moment: Int) -> Bool {
  (moment - @time).floor_mod(@headway) == 0
}

// The minutes of the hour at which it happens, in order.
pub fn Pattern.minutes(self) -> List<Minute> {
  claim result.size * @headway == 60
  claim every minute in result { @happens_at(minute) }
  claim every i in 1..result.size { result[i] - result[i - 1] == @headway }

  // The gap across the top of the hour is the same as all the others.
  claim result[0] + 60 - result[result.size - 1] == @headway

  first = @time.floor_mod(@headway)
  List.filled_by(60 / @headway, trip => first + trip * @headway)
}

// How long someone who is ready at this time waits for the next one. They catch one that leaves in
// that very minute.
pub fn Pattern.wait_from(self, ready: Int) -> Int {
  claim 0 <= result < @headway
  claim @happens_at(ready + result)
  claim every earlier in ready..ready + result { not @happens_at(earlier) }

  (@time - ready).floor_mod(@headway)
}

// A length of time that's under an hour.
pub type Span = Int where 0 <= it <= 59

// One arrival, and the departure that its riders catch. `wait` is spent on the platform, after the
// walk.
pub data Connection { arrival: Minute, walk: Span, wait: Span }

pub fn Connection.ready(self) -> Int { @arrival + @walk }

// This is over 59 if the departure is in the next hour.
pub fn Connection.departure(self) -> Int { @arrival + @walk + @wait }

// Whether the riders miss their departure when they arrive this many minutes late.
pub fn Connection.fails_with(self, delay: Int) -> Bool {
  claim result == (@arrival + delay + @walk > @departure())

  delay > @wait
}

// The connection that each of an hour's arrivals makes.
pub fn connections(arrivals: Pattern, walk: Span, departures: Pattern) -> List<Connection> {
  claim result.map(made => made.arrival) == arrivals.minutes()

  // The walk always fits, and ends at a departure that really runs.
  claim every made in result {
    made.walk == walk
      and made.arrival + walk <= made.departure()
      and departures.happens_at(made.departure())
  }

  // Nobody is left waiting while a departure that they could have caught goes without them.
  claim every made in result {
    every earlier in made.arrival + walk..made.departure() { not departures.happens_at(earlier) }
  }

  arrivals.minutes().map(arrival => {
    Connection { arrival, walk, wait: departures.wait_from(arrival + walk) }
  })
}

// The top of the hour is nothing special: a time in any hour is a departure just when the minute
// hand then points at one of the departures on the clock face.
pub proof fn hours_are_alike(departures: Pattern, time: Int) {
  spec minute = on_the_clock(time)
  claim departures.happens_at(time) == departures.minutes().has(minute)

  prove if departures.happens_at(minute) {
    departures.minutes()[minute / departures.headway] == minute
  }
}

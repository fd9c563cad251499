fn pattern(headway: Headway, time: Int) -> Pattern { Pattern { time, headway } }

fn waits(arrivals: Pattern, walk: Int, departures: Pattern) -> List<Int> {
  connections(arrivals, walk, departures).map(made => made.wait)
}

expect pattern(15, 52).minutes() == [7, 22, 37, 52]
expect pattern(30, -1).minutes() == [29, 59]
expect minute_text(67) == ":07"

test "a walk that just fits makes the connection, and one more minute misses it" {
  expect waits(pattern(30, 10), 4, pattern(30, 14)) == [0, 0]
  expect waits(pattern(30, 10), 5, pattern(30, 14)) == [29, 29]
}

test "a connection is made across the top of the hour" {
  [made] = connections(pattern(60, 58), 3, pattern(60, 2)) else panic("there's one arrival an hour")
  expect made.wait == 1 and minute_text(made.departure()) == ":02"
  expect waits(pattern(60, 58), 5, pattern(60, 2)) == [59]
}

test "lines of different frequencies meet differently through the hour" {
  expect waits(pattern(10, 0), 2, pattern(15, 3)) == [1, 6, 11, 1, 6, 11]
  expect waits(pattern(15, 3), 2, pattern(10, 0)) == [5, 0, 5, 0]
}

test "a delay breaks a connection only when it's longer than the wait" {
  made = Connection { arrival: 10, walk: 3, wait: 2 }
  expect not made.fails_with(2) and made.fails_with(3)
}

test "each wait is what a rider who watches the clock would count" (
  arrives: Minute,
  feeder: Headway,
  walk: Minute,
  leaves: Minute,
  onward: Headway,
) {
  var board = Set<Int>()
  for trip in 0..60 { board.add((leaves + trip * onward) % 60) }

  for made in connections(pattern(feeder, arrives), walk, pattern(onward, leaves)) {
    var waited = 0
    while not board.has((made.arrival + walk + waited) % 60) { waited += 1 }
    expect made.wait == waited
  }
}

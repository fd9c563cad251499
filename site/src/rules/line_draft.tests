import ./helpers { crossing }
import ./sample { sample_network }

fn bus_draft() -> LineDraft { LineDraft.of(crossing().lines[1]) }

fn problem_after(change: fn(edit LineDraft)) -> Text {
  var draft = bus_draft()
  change(edit draft)
  _ = draft.line(crossing()) catch problem { return problem.message }
  "none"
}

test "a line that's opened and saved is unchanged" {
  var network = sample_network()
  network.lines[1].today.back.set_hold("Market Square", 2)
  network.lines[1].today.out.set_hold("Central Station", 1)
  network.lines[2].pin = network.lines[2].shifted(network.lines[2].today, 4)
  for line in network.lines { expect LineDraft.of(line).line(network) == line }
}

test "each mistake is named" {
  expect problem_after(it => it.name = " ") == "Give the line a name or a number."
  expect problem_after(it => it.name = "t") == "There's already a line called t."
  expect problem_after(it => it.turnaround = none).starts_with("The turnaround")
  expect problem_after(it => it.start_back = 60).starts_with("Each starting minute")
  expect problem_after(it => it.stops[2].place = "west ").starts_with("west is listed twice")
  expect problem_after(it => it.stops[1].run_back = 0).contains("from East to Cross")
  expect problem_after(it => it.stops[1].hold_out = 16).starts_with("The hold at Cross")
  expect problem_after(it => it.stops[1].aboard = -1).starts_with("The riders aboard at Cross")
  expect problem_after(it => it.insert_stop(1)) == "Give stop 2 a name."
}

test "a hub is known however it's spelled, and a start is brought into the first headway" {
  var draft = bus_draft()
  draft.stops[1].place = " cROSS"
  draft.start_out = 55
  expect draft.line(crossing()) == crossing().lines[1]
}

test "removing a stop joins its legs, and two stops always remain" {
  var draft = bus_draft()
  draft.stops[1].run_back = none
  draft.remove_stop(1)
  draft.remove_stop(0)
  expect draft.line(crossing()).legs == [Leg { out: 11, back: 12 }]
}

test "a removed stop takes its hold, and a new first stop takes the starting minute" {
  var draft = bus_draft()
  draft.stops[1].hold_out = 2
  draft.remove_stop(1)
  draft.insert_stop(0)
  (draft.stops[0].place, draft.stops[0].run_out) = ("Farm", 4)
  line = draft.line(crossing())
  expect line.origin(:out) == "Farm" and line.today.out == Trip { start: 10 }
}

test "a stop that's added between two others blanks the running times that it splits" {
  var draft = bus_draft()
  draft.insert_stop(1)
  expect draft.stops[..3].map(stop => (stop.run_out, stop.run_back))
    == [(none, none), (none, none), (6, 6)]
}

test "a pin at today's times follows them" {
  var network = crossing()
  network.lines[1].pin = network.lines[1].today
  expect LineDraft { ..bus_draft(), start_out: 12 }.line(network).pin?.out.start == 12
}

test "a pinned line keeps its hold at a stop whose name is corrected" {
  var network = crossing()
  edit bus = network.lines[1]
  bus.today.out.set_hold("Cross", 3)
  bus.pin = bus.shifted(copy bus.today, 1)

  var draft = LineDraft.of(bus)
  draft.stops[1].place = "Crossways"
  expect draft.line(network).pin?.out.hold_at("Crossways") == 3
}

// The form does this at each key. Comparing each place with every other is over the time limit.
test "a line is checked quickly in a network with very many stops" {
  var network = Network {}
  for id in 0..1500 {
    stops = List.filled_by(100, at => Stop { place: "Stop {id}-{at}", platform: "" })
    legs = List.filled(99, Leg { out: 1, back: 1 })
    network.lines.push(Line { ..crossing().lines[1], id, name: "{id}", stops, legs })
  }

  expect LineDraft.of(network.lines[0]).line(network) == network.lines[0]
}

import ./helpers { crossing }

fn saved_with_proposal() -> Text {
  var plan = Plan(crossing())
  var timetable = plan.timetable()
  timetable[1].out.set_hold("Cross", 2)
  expect plan.propose(timetable)
  json.encode(Document.of(plan))
}

fn reason_after(from: Str, to: Str) -> Text {
  _ = read(saved_with_proposal().replace(from, to)) catch e { return e.reason }
  "none"
}

test "a plan reads back as it was saved" {
  plan = read(saved_with_proposal()).plan()
  expect plan.network == crossing() and plan.timetable()[1].out.hold_at("Cross") == 2
}

test "a proposal that its own fleet can't run is dropped, and the network is kept" {
  plan = read(saved_with_proposal().replace(`"fleet":3`, `"fleet":2`)).plan()
  expect plan.proposal is none and plan.network.lines.size == 2
}

test "a damaged file is refused, with the reason" {
  expect reason_after(`"headway":15`, `"headway":14`).contains("must be 5, 6, 10")
  expect reason_after(`"id":2,"name"`, `"id":1,"name"`) == "two lines have the same id"
  expect reason_after(`"id":2,"hub"`, `"id":1,"hub"`) == "two transfers have the same id"
  expect reason_after("West", "East") == "line B calls at the same place twice"
  expect reason_after(`"hub":"Cross"`, `"hub":"West"`)
    == "transfer 1 isn't between two lines that meet at West"
  expect try_read("") is none
}

test "a start that's later in the hour, or a walk that's written backward, means the same" {
  text = saved_with_proposal()
    .replace(`"start":10`, `"start":40`)
    .replace(`"first":"Bay","second":"Rail"`, `"first":"Rail","second":"Bay"`)
  expect text.contains(`"first":"Rail"`) and read(text) == read(saved_with_proposal())
}

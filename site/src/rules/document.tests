import ./helpers { crossing }
import ./network { Transfer, Walk }

fn saved_with_proposal() -> Text {
  var plan = Plan(crossing())
  var timetable = plan.timetable()
  timetable[1].out.set_hold("Cross", 2)
  expect plan.propose(timetable)
  json.encode(Document.of(plan))
}

fn reason_after(from: Str, to: Str) -> Text {
  _ = read(saved_with_proposal().replace(from, to)) catch e { return e.reason }
  "none"
}

test "a plan reads back as it was saved" {
  plan = read(saved_with_proposal()).plan()
  expect plan.network == crossing() and plan.timetable()[1].out.hold_at("Cross") == 2
}

test "a proposal that its own fleet can't run is dropped, and the network is kept" {
  plan = read(saved_with_proposal().replace(`"fleet":3`, `"fleet":2`)).plan()
  expect plan.proposal is none and plan.network.lines.size == 2
}

test "a damaged file is refused, with the reason" {
  expect reason_after(`"headway":15`, `"headway":14`).contains("must be 5, 6, 10")
  expect reason_after(`"id":2,"name"`, `"id":1,"name"`) == "two lines have the same id"
  expect reason_after(`"id":2,"hub"`, `"id":1,"hub"`) == "two transfers have the same id"
  expect reason_after("West", "East") == "line B calls at the same place twice"
  expect reason_after(`"hub":"Cross"`, `"hub":"West"`)
    == "transfer 1 isn't between two lines that meet at West"
  expect read_saved("") is none
}

test "a start that's later in the hour, or a walk that's written backward, means the same" {
  text = saved_with_proposal()
    .replace(`"start":10`, `"start":40`)
    .replace(`"first":"Bay","second":"Rail"`, `"first":"Rail","second":"Bay"`)
  expect text.contains(`"first":"Rail"`) and read(text) == read(saved_with_proposal())
}

fn file_after(change: fn(edit Network)) -> Text {
  var network = crossing()
  change(edit network)
  json.encode(Document { network })
}

fn refusal_after(change: fn(edit Network)) -> Text {
  _ = read(file_after(change)) catch e { return e.reason }
  "none"
}

const backward = Footpath { hub: "Cross", first: "Rail", second: "Bay" }

test "a file is refused for whatever the forms would refuse" {
  expect refusal_after(it => it.transfers.push(Transfer { ..it.transfers[0], id: 3, riders: 1 }))
    == "a transfer at Cross is listed twice, so its riders count twice"
  expect refusal_after(it => it.lines[1].name = "t") == "two lines are called t"
  expect refusal_after(it => it.walks.push(Walk { path: backward, minutes: 9 }))
    == "the walk at Cross between platform Bay and platform Rail has two different times"
  expect refusal_after(it => it.lines[1].stops[0].place = "north") == "north is spelled in two ways"
  expect refusal_after(it => it.lines[1].stops[2].place = "WEST") == "WEST is spelled in two ways"
  expect refusal_after(it => it.lines[1].name = " ") == "a line or a stop has a blank name"
  expect refusal_after(it => it.lines[0].stops[0].place = " ")
    == "a line or a stop has a blank name"
}

test "a walk that's listed twice with one time is one walk, and is changed as one" {
  var network = read(file_after(it => it.walks.push(Walk { path: backward, minutes: 3 }))).network
  network.set_walk(Footpath.between("Cross", "Bay", "Rail"), 7)
  expect read(json.encode(Document { network })).network.walks.all(walk => walk.minutes == 7)
}

test "a plan in the browser keeps the time that it was using for a walk" {
  text = file_after(it => it.walks.push(Walk { path: backward, minutes: 9 }))
  expect read_saved(text)?.network == crossing()
}

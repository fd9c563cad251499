import random
import ./adjusting
import ./clock
import ./helpers { crossing, random_network, random_step, town_promising }
import ./line { Direction, Kind }
import ./line_draft { LineDraft }
import ./network { Transfer, Walk }
import ./renaming
import ./transfer_draft { TransferDraft }

fn saved_with_proposal() -> Text {
  var plan = Plan(crossing())
  var timetable = plan.timetable()
  timetable[1].out.set_hold("Cross", 2)
  expect plan.propose(timetable)
  json.encode(Document.of(plan))
}

fn reason_after(from: Str, to: Str) -> Text {
  _ = read(saved_with_proposal().replace(from, to)) catch e { return e.reason }
  "none"
}

test "a plan reads back as it was saved" {
  plan = read(saved_with_proposal()).plan()
  expect plan.network == crossing() and plan.timetable()[1].out.hold_at("Cross") == 2
}

test "a proposal that its own fleet can't run is dropped, and the network is kept" {
  plan = read(saved_with_proposal().replace(`"fleet":3`, `"fleet":2`)).plan()
  expect plan.proposal is none and plan.network.lines.size == 2
}

test "a damaged file is refused, with the reason" {
  expect reason_after(`"headway":15`, `"headway":14`).contains("must be 5, 6, 10")
  expect reason_after(`"id":2,"name"`, `"id":1,"name"`) == "two lines have the same id"
  expect reason_after(`"id":2,"hub"`, `"id":1,"hub"`) == "two transfers have the same id"
  expect reason_after("West", "East") == "line B calls at the same place twice"
  expect reason_after(`"hub":"Cross"`, `"hub":"West"`)
    == "transfer 1 isn't between two lines that meet at West"
  expect read_saved("") is none
}

test "a start that's later in the hour, or a walk that's written backward, means the same" {
  text = saved_with_proposal()
    .replace(`"start":10`, `"start":40`)
    .replace(`"first":"Bay","second":"Rail"`, `"first":"Rail","second":"Bay"`)
  expect text.contains(`"first":"Rail"`) and read(text) == read(saved_with_proposal())
}

fn file_after(change: fn(edit Network)) -> Text {
  var network = crossing()
  change(edit network)
  json.encode(Document { network })
}

fn refusal_after(change: fn(edit Network)) -> Text {
  _ = read(file_after(change)) catch e { return e.reason }
  "none"
}

const backward = Footpath { hub: "Cross", first: "Rail", second: "Bay" }

test "a file is refused for whatever the forms would refuse" {
  expect refusal_after(it => it.transfers.push(Transfer { ..it.transfers[0], id: 3, riders: 1 }))
    == "a transfer at Cross is listed twice, so its riders count twice"
  expect refusal_after(it => it.lines[1].name = "t") == "two lines are called t"
  expect refusal_after(it => it.walks.push(Walk { path: backward, minutes: 9 }))
    == "the walk at Cross between platform Bay and platform Rail has two different times"
  expect refusal_after(it => it.lines[1].stops[0].place = "north") == "north is spelled in two ways"
  expect refusal_after(it => it.lines[1].stops[2].place = "WEST") == "WEST is spelled in two ways"
  expect refusal_after(it => it.lines[1].name = " ") == "a line or a stop has a blank name"
  expect refusal_after(it => it.lines[0].stops[0].place = " ")
    == "a line or a stop has a blank name"
}

test "a walk that's listed twice with one time is one walk, and is changed as one" {
  var network = read(file_after(it => it.walks.push(Walk { path: backward, minutes: 3 }))).network
  network.set_walk(Footpath.between("Cross", "Bay", "Rail"), 7)
  expect read(json.encode(Document { network })).network.walks.all(walk => walk.minutes == 7)
}

test "a plan in the browser keeps the time that it was using for a walk" {
  text = file_after(it => it.walks.push(Walk { path: backward, minutes: 9 }))
  expect read_saved(text)?.network == crossing()
}

type Edit =
  | add_line
  | edit_line
  | remove_line
  | add_transfer
  | edit_transfer
  | rename
  | step
  | put_back
  | pin
  | limits

// With so few names, what she types often clashes with what's there.
const typed: List<Text> = ["L1", "l2 ", "Place 0", "place 1", " PLACE 2", "Quay", "quay", " "]

const typed_waits: List<Text> = ["", "", "0", "3", " 12 ", "59"]

// Makes an edit as the page would. It fails if the page would refuse it.
fn edited(plan: Plan, kind: Edit, edit rng: random.Rng) -> Plan {
  var network = plan.network
  line = rng.choice(plan.network.lines) else return plan
  place = line.stops[rng.below(line.stops.size)].place
  match kind {
    :add_line | :edit_line => {
      var draft = LineDraft.of(line)
      if kind == :add_line { draft.id = none }
      if kind == :add_line or rng.below(3) == 0 { draft.name = typed[rng.below(typed.size)] }
      edit stop = draft.stops[rng.below(draft.stops.size)]
      match rng.below(5) {
        0 => stop.place = typed[rng.below(typed.size)]
        1 => stop.platform = "{rng.below(3)}"
        2 => stop.hold_out = rng.below(4)
        3 => draft.headway = clock.headways[rng.below(clock.headways.size)]
        else => draft.kind = Kind.all[rng.below(3)]
      }

      network.put_line(draft.line(plan.network))
    }
    :remove_line => network.remove_line(line.id)
    :add_transfer | :edit_transfer => {
      id = if kind == :edit_transfer { rng.choice(network.transfers)?.id } else { none }
      var draft = TransferDraft { id, hub: place, riders: 10, walk: rng.below(9) }
      draft.least_wait = typed_waits[rng.below(typed_waits.size)]
      draft.longest_wait = typed_waits[rng.below(typed_waits.size)]
      (from, to) = (rng.choice(network.arriving_at(place)), rng.choice(network.leaving(place)))
      draft.choose(network, place, from, to)
      network = draft.added_to(network)
    }
    :rename => return renaming.with_hub_renamed(plan, place, typed[rng.below(typed.size)])
    :step => {
      (step, minutes) = random_step(line, edit rng)
      return adjusting.adjusted(plan, line.id, step, minutes)
    }
    :put_back => return adjusting.with_line_put_back(plan, line.id)
    :pin => {
      at = rng.below(network.lines.size)
      network.lines[at].pin = if network.lines[at].pin is none {
        some(plan.timetable()[at])
      } else {
        none
      }
    }
    :limits => (network.fleet, network.max_hold) = (rng.between(10, 90), rng.below(4))
  }

  var revised = plan
  revised.revise(network)
  revised
}

test "whatever she does on the page, the plan that she downloads opens as it was" (seed: u16) {
  set_time_limit(120s)
  var rng = random.new(seed)
  var plan = Plan(Network { ..random_network(seed, 4), fleet: 90 })
  for _ in 0..25 {
    plan = edited(plan, Edit.all[rng.below(Edit.all.size)], edit rng) catch _ { continue }
    text = json.encode(Document.of(plan))
    expect read(text).plan() == plan and read_saved(text)?.plan() == plan

    // An edit that has nothing to do with the times leaves the proposal as it is.
    var named = copy plan
    named.revise(Network { ..plan.network, name: "Another name" })
    expect named.proposal == plan.proposal
  }
}

test "a file's pin that's later in the hour still matches its proposal" {
  var network = crossing()
  var pin = network.lines[1].today
  pin.out.start = 40
  network.lines[1].pin = pin
  text = json.encode(Document { network, proposal: [network.lines[0].today, pin] })
  expect read(text).plan().proposal == crossing().lines.map(line => line.today)
}

test "a file with a misspelled field is refused, and isn't opened without it" {
  field = each("transfers", "walks", "holds", "max_hold", "proposal")
  expect reason_after("\"{field}\"", "\"{field}_\"").contains("{field}_")

  // The plan in the browser may be from a later version, with more fields.
  expect read_saved(saved_with_proposal().replace(field, "{field}_")) is not none
}

fn refusal_of_promise(promise: Str) -> Text {
  text = json.encode(Document { network: town_promising(5, 8) })
  _ = read(text.replace(`{"least":5,"longest":8}`, promise)) catch e { return e.reason }
  "none"
}

test "a file's promise is refused, with the reason, unless it's whole minutes in order" {
  expect refusal_of_promise(`{"least":9,"longest":8}`).contains("least wait above its longest")
  side = each("least", "longest")
  reasons =
    ["0", "59", "-1", "60", "2.5"].map(minutes => refusal_of_promise("\{\"{side}\":{minutes}}"))
  field = "\"network.transfers[0].promise.{side}\""
  expect reasons == [
    "none",
    "none",
    "{field}: must be 0 to 59 minutes",
    "{field}: must be 0 to 59 minutes",
    "{field}: must be a whole number",
  ]
}

test "a plan from before promises opens with none" {
  text = json.encode(Document { network: town_promising(5, 8) })
    .replace(`,"promise":{"least":5,"longest":8}`, "")
  expect not text.contains("promise")
  expect read(text).network == town_promising(none, none) and read_saved(text) == read(text)
}

test "a file opens with every hold in it, unless one isn't at a stop between its line's ends" (
  seed: u16,
) {
  var rng = random.new(seed)
  var network = random_network(seed, 4)
  var timetable = network.lines.map(line => line.today)
  at = rng.below(4)
  line = copy network.lines[at]

  // It's often one of the line's own stops, and otherwise any line's.
  stops = network.lines[if rng.below(4) == 0 { rng.below(4) } else { at }].stops
  stop = stops[rng.below(stops.size)].place
  place = rng.choice([stop, stop, stop, stop.lower_ascii(), "{stop} ", ""]) else stop
  var held = line.today
  held.trip(Direction.all[rng.below(2)]).set_hold(place, rng.between(1, 15))
  match rng.below(3) {
    0 => network.lines[at].today = held
    1 => network.lines[at].pin = held
    else => timetable[at] = held
  }

  written = Document { network, proposal: timetable }
  can_be_held = any between in 1..line.stops.size - 1 { line.stops[between].place == place }
  opened = read(json.encode(written)) catch e {
    expect not can_be_held and e.reason.starts_with("line {line.name} has a hold at \"{place}\"")
    return
  }

  expect opened == written and can_be_held
}

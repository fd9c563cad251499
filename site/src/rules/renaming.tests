import ./helpers { crossing, random_network }
import ./report
import ./waits

fn meetings(plan: Plan) -> List<(waits.Meeting, waits.Meeting)> {
  report.outcomes(plan).map(outcome => (outcome.today, outcome.proposed))
}

test "renaming any hub changes no arrival, walk or departure, and can be reversed" (seed: u16) {
  var plan = Plan(random_network(seed, 4))
  expect plan.propose(limits.leanest_timetable(plan.network))
  for hub in plan.network.hubs() {
    renamed = with_hub_renamed(plan, hub, "Elsewhere")
    expect renamed.network.is_hub("Elsewhere") and not renamed.network.places().has(hub)
    expect meetings(renamed) == meetings(plan)
    expect with_hub_renamed(renamed, "Elsewhere", hub) == plan
    expect with_hub_renamed(plan, hub, hub) == plan
  }
}

test "a hub doesn't take over the walks of a place that once had its new name" {
  var network = crossing()
  network.walks.insert(0, Walk { path: Footpath.between("Quay", "Bay", "Rail"), minutes: 9 })
  renamed = with_hub_renamed(Plan(network), "Cross", "Quay")
  expect renamed.network.walks.map(walk => (walk.path.hub, walk.minutes)) == [("Quay", 3)]
}

test "a hub's name can change its case, but can't be blank" {
  expect with_hub_renamed(Plan(crossing()), "Cross", "CROSS").network.hubs() == ["CROSS"]
  expect with_hub_renamed(Plan(crossing()), "Cross", " ") fails Problem { .. }
}

// Opening and downloading files, and starting over.
import browser
import json
import widgets/dialog
import widgets/toasts
import ./changes
import ./rules/document { Document }
import ./rules/network { Network }
import ./rules/plan { Plan }
import ./rules/sample
import ./rules/timetable
import ./store
import ./workspace

// A plan that's waiting to take the place of the open one, and what she's told if it does.
data Replacement { plan: Plan, news: Text }

var replacement: Replacement? = none

pub action open(file: File) {
  restart if running

  text = await Files.read_text(file) else return refuse("it isn't text")
  opened = document.read(text) catch e { return refuse(e.reason) }
  plan = opened.plan()
  if not opened.is_proposal_left_out() { return replace_plan(plan, "Opened the file.") }

  // She's told this even if the rest of the file is what's already open.
  news = "Opened the network, but not its proposal, which breaks its limits."
  if plan == workspace.plan { toasts.show(news, duration: 10s) } else { replace_plan(plan, news) }
}

fn refuse(reason: Str) {
  toasts.show("That file can't be opened: {reason}.", kind: :error, duration: 12s)
}

pub fn start_empty() {
  replace_plan(Plan(Network { name: "New network" }), "Started a new network.")
}

pub fn open_sample() {
  replace_plan(Plan(sample.sample_network()), "Opened the sample city.")
}

fn replace_plan(plan: Plan, news: Text) {
  if plan == workspace.plan { return toasts.show("That's the plan that is already open.") }
  @replacement = Replacement { plan, news }
}

// A question that the file button's handler asked would be withdrawn at once, so a task asks it.
task replace_if_agreed {
  run while @replacement is not none

  is_agreed = not has_her_work(workspace.plan) or await agrees_to_replace()
  Replacement { plan, news } = @replacement.take() else return
  if is_agreed and workspace.keep(plan) { changes.offer_undo(news) }
}

fn has_her_work(plan: Plan) -> Bool {
  not plan.network.lines.is_empty() and plan != Plan(sample.sample_network())
}

fn agrees_to_replace() -> Bool {
  await dialog.confirm(
    "Replace the plan that's open?",
    detail: "This browser keeps just one plan, and Undo doesn't outlast a reload. To keep a copy, first choose More, and Download the plan.",
    accept: "Replace it",
    is_destructive: true,
  )
}

pub fn download_plan() {
  Files.download(File([json.pretty(json.encode(Document.of(workspace.plan)))], "connections.json"))
}

pub fn download_damaged_plan() {
  Files.download(File([store.damaged_text() else return], "unreadable.json"))
}

pub fn download_timetable() {
  Files.download(File([timetable.as_csv(workspace.plan)], "timetable.csv"))
}

// What the page says about a change that it has saved, or a move that it has refused.
import locale
import ./adjusting { Refusal }
import ./line { Line }
import ./network { Network }
import ./plan { Plan }
import ./report
import ./wording

// The plan that was shown, and the one that has taken its place.
pub data Change { before: Plan, after: Plan }

// She's told what was `done`, if that's given, and always if the edit has cost her any of the
// proposal or broken a promise. It's empty if there's nothing to tell.
pub fn after_edit(change: Change, done: Str) -> Text {
  effect = if change.has_lost_proposal() {
    joined(["The proposal no longer fits the fleet, so search again.", lasting_pins(change)])
  } else {
    retimed_lines(change)
  }

  joined([done, effect, broken_promises(change)])
}

pub fn after_discard(change: Change) -> Text {
  joined(["Discarded the proposal.", lasting_pins(change), broken_promises(change)])
}

pub fn after_putting_back(change: Change, line: Line) -> Text {
  joined([
    "Put {line.name} back to today's times.",
    change_in_waiting(change),
    broken_promises(change),
  ])
}

// When a search follows, a lost proposal is only worth a word if it leaves pins behind.
pub fn loss_before_search(change: Change) -> Text? {
  pins = lasting_pins(change)
  if not change.has_lost_proposal() or pins.is_empty() { return none }
  "The proposal no longer fits the fleet. {pins}"
}

pub fn promises_before_search(change: Change) -> Text? {
  broken = broken_promises(change)
  if broken.is_empty() { return none }
  "{broken} The search will try to mend that."
}

// It's empty unless the line has taken transfers with it.
pub fn line_saved(before: Network, after: Network) -> Text {
  lost = transfers_lost(before, after) else return ""
  "Removed {lost} that the line no longer serves."
}

pub fn line_removed(name: Str, before: Network, after: Network) -> Text {
  lost = transfers_lost(before, after) else return "Removed line {name}."
  "Removed line {name} and {lost}."
}

pub const transfer_removed = "Removed the transfer."

fn transfers_lost(before: Network, after: Network) -> Text? {
  count = before.transfers.size - after.transfers.size
  if count == 0 { none } else { count.with_noun("transfer", "transfers") }
}

// Why a line can't be stepped, dragged or put back.
pub fn refusal(network: Network, line: Line, reason: Refusal) -> Text {
  match reason {
    :pinned => "{line.name} is pinned. Unpin it to move it."
    :hold_out_of_range(range) =>
      "A hold there has to be from {range.shortest} to {range.longest} min."
    :needs_a_train => "{line.name} would need another train."
    :needs_buses(count) =>
      "That would need {count.with_noun("bus", "buses")}, and the fleet is {network.fleet}."
    :breaks_promises(transfers) => "That would break {wording.promises_for(network, transfers)}."
  }
}

// What the summary's figure has done.
fn change_in_waiting(change: Change) -> Text {
  (before, after) = (waiting(change.before), waiting(change.after))
  movement = if before == after { "stay at {after}" } else { "go from {before} to {after}" }
  "Rider-minutes of waiting {movement}."
}

fn waiting(plan: Plan) -> Text {
  report.totals(report.outcomes(plan), :proposed, plan.network.delay).rider_minutes().with_commas()
}

fn Change.has_lost_proposal(self) -> Bool {
  @before.proposal is not none and @after.proposal is none
}

fn joined(sentences: [Str]) -> Text { sentences.filter(it => not it.is_empty()).join(" ") }

// Each of the sentences below is empty if it would name nothing.

fn broken_promises(change: Change) -> Text {
  broken = report.newly_broken(change.before, change.after)
  if broken.is_empty() { return "" }
  "That breaks {wording.promises_for(change.after.network, broken)}."
}

fn retimed_lines(change: Change) -> Text {
  retimed = report.retimed_lines(change.before, change.after)
  if retimed.is_empty() { return "" }
  "That changes the proposed times of {locale.list(retimed)}."
}

// A pin outlasts the proposal, though its line goes back to showing today's times.
fn lasting_pins(change: Change) -> Text {
  pinned = report.pinned_at_other_times(change.after.network)
  if pinned.is_empty() { return "" }
  (verb, pronoun) = if pinned.size == 1 { ("is", "it") } else { ("are", "them") }
  "{locale.list(pinned)} {verb} still pinned at other times, and the next search or step puts {pronoun} there."
}

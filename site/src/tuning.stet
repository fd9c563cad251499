// Tuning by hand, with the steppers or by turning a ring on a clock.
import widgets/toasts
import ./rules/adjusting { Adjustment, Refusal }
import ./rules/line { Line }
import ./searching
import ./workspace

// The line whose ring is held, and the minute on the face that the pointer was last at.
data Grip { line: Line, minute: Int }

var grip: Grip? = none

pub live held_line = @grip?.line.id

// Rings stay still while the search turns them, and while today is shown in place of a proposal.
pub live can_turn_rings =
  not searching.search.running and (workspace.version == :proposed or not workspace.has_proposal)

pub fn adjust(line: Line, adjustment: Adjustment, minutes: Int) {
  claim before workspace.keep(kept) { identical(kept.network, old workspace.network) }

  plan = adjusting.adjusted(workspace.plan, line.id, adjustment, minutes) catch refusal {
    return explain(line, refusal)
  }

  workspace.keep(plan)
  workspace.show(:proposed)
}

pub fn grab(line: Line, minute: Int) {
  if @can_turn_rings { @grip = Grip { line, minute } }
}

pub fn turn_to(minute: Int) {
  claim before workspace.try_out(tried) { identical(tried.network, old workspace.network) }

  Grip { line, minute: last } = copy @grip else return
  if minute == last or not @can_turn_rings { return }
  plan = adjusting.adjusted(workspace.plan, line.id, :whole_line, minute - last) catch refusal {
    @grip = none
    return explain(line, refusal)
  }

  @grip = Grip { line, minute }
  workspace.try_out(plan)
}

// The whole of a drag is one step to undo.
pub fn release() {
  if @grip.take() is not none and not searching.search.running { workspace.keep(workspace.plan) }
}

pub fn cancel() {
  if @grip.take() is not none and not searching.search.running { workspace.drop_trial() }
}

fn explain(line: Line, refusal: Refusal) {
  reason = match refusal {
    :pinned => "{line.name} is pinned. Unpin it to move it."
    :hold_out_of_range(range) =>
      "A hold there has to be from {range.shortest} to {range.longest} min."
    :needs_a_train => "{line.name} would need another train."
    :needs_buses(count) => "That would need {count.with_noun("bus", "buses")}, and the fleet is {workspace.network.fleet}."
  }

  toasts.show(reason, kind: :warning)
}

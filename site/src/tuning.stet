// Tuning by hand, with the steppers or by turning a ring on a clock.
import widgets/toasts
import ./display
import ./rules/adjusting { Adjustment, Refusal }
import ./rules/line { Line }
import ./rules/messages
import ./searching
import ./workspace

// The line whose ring she is dragging, the minutes on the face that the pointer began at and was
// last at, and whether that last one would break a promise.
data Grip { line: Line, began: Int, minute: Int, is_refused: Bool = false }

var grip: Grip? = none

pub live gripped_line = @grip?.line.id

// Rings stay still while the search turns them, and while today is shown in place of a proposal.
pub live can_turn_rings =
  not searching.search.running and (display.version == :proposed or not workspace.has_proposal)

pub fn adjust(line: Line, adjustment: Adjustment, minutes: Int) {
  claim before workspace.keep(kept) { identical(kept.network, old workspace.network) }
  claim before workspace.keep(kept) {
    identical(kept, old workspace.plan) or (old workspace.plan).is_honored_by(kept.timetable())
  }

  plan = adjusting.adjusted(workspace.plan, line.id, adjustment, minutes) catch refusal {
    return explain(line, refusal)
  }

  workspace.keep(plan)
  display.show(:proposed)
}

pub fn grab(line: Line, minute: Int) {
  if @can_turn_rings { @grip = Grip { line, began: minute, minute } }
}

// Each minute is judged against the saved plan, so those that the ring has passed make no
// difference.
pub fn turn_to(minute: Int) {
  claim before workspace.try_out(tried) { identical(tried.network, old workspace.kept.network) }
  claim before workspace.try_out(tried) {
    identical(tried, old workspace.kept) or (old workspace.kept).is_honored_by(tried.timetable())
  }

  last = copy @grip else return
  if minute == last.minute or not @can_turn_rings { return }

  // If a change has saved or dropped the drag so far, it begins again from there.
  began = if workspace.is_trying or last.is_refused { last.began } else { last.minute }
  line = last.line
  plan = adjusting.adjusted(workspace.kept, line.id, :whole_line, minute - began) catch refusal {
    // A later minute may keep the promise, so she keeps her grip on the ring.
    @grip = if refusal is :breaks_promises(_) {
      Grip { line, began, minute, is_refused: true }
    } else {
      none
    }

    workspace.drop_trial()
    if not last.is_refused { explain(line, refusal) }
    return
  }

  @grip = Grip { line, began, minute }
  workspace.try_out(plan)
  display.show(:proposed)
}

// The whole of a drag is one step to undo.
pub fn release() {
  if @grip.take() is not none and not searching.search.running { workspace.keep(workspace.plan) }
}

pub fn cancel() {
  if @grip.take() is not none and not searching.search.running { workspace.drop_trial() }
}

fn explain(line: Line, refusal: Refusal) {
  toasts.show(messages.refusal(workspace.network, line, refusal), kind: :warning)
}

// A transfer's promise, under its clock or in the table.
import locale
import ../rules/network { Transfer }
import ../rules/plan { Plan }
import ../rules/promises { Obstacle }
import ../rules/waits { Meeting }
import ../rules/wording
import ../workspace

pub view PromiseNote(transfer: Transfer, meeting: Meeting) {
  if not transfer.promise.is_made() { return }

  is_kept = promises.keeps(meeting, transfer.promise)

  <span class="promise">
    <span>
      "Promised {wording.promised_range(transfer.promise)}: "
      if is_kept { <b class="gains">"kept"</b> } else { <b class="loses">"broken"</b> }
    </span>
    if not is_kept {
      <small>{counted(meeting)}</small>
      if obstacle_to(workspace.plan, transfer.id) is some(obstacle) {
        <small>{explanation(obstacle)}</small>
      }
    }
  </span>
}

fn obstacle_to(plan: Plan, transfer_id: Int) -> Obstacle? {
  promises.obstacle(
    plan.network,
    try plan.network.transfers.first_where(it => it.id == transfer_id),
  )
}

fn counted(meeting: Meeting) -> Text {
  waits = Set.of(promises.counted_waits(meeting)).keys().sorted().map(wait => "{wait}")
  subject = if waits.size == 1 { "The wait that counts is" } else { "The waits that count are" }
  "{subject} {locale.list(waits)} min."
}

table explanation(obstacle: Obstacle) -> Str {
  :frequencies => "No times can keep it, since the two frequencies rule it out."
  :pins        => "No times can keep it while both lines are pinned."
}

// The plan as it's saved in the browser, and the recovery of saved text that can't be read.
import storage
import ./rules/document { Document }
import ./rules/plan { Plan }
import ./rules/sample
import ./workspace

const key = "plan"

// When a slot saves over text that it couldn't read, it moves that text here.
const key_set_aside = "{key}.unread"

// Earlier versions saved here. It's never written, and is only used until `slot` has a plan.
live old_slot =
  storage.slot(key, Document { network: sample.sample_network() }, from_text: document.read_saved)

// This is the one area whose saves outlast a crash of the browser.
live slot = storage.slot(
  key,
  @old_slot.value,
  from_text: document.read_saved,
  area: :unsent,
  on.outside_change: workspace.follow_other_tab(),
)

pub live is_proposal_left_out = @slot.value.is_proposal_left_out()
pub live has_failed = @slot.has_failed

// The latest save can't be read, so the sample city or an older plan stands in for it.
pub live is_stand_in = @slot.is_unreadable or (@slot.found is none and @old_slot.is_unreadable)

// What couldn't be read is still there to download once a save has taken its place.
var has_older_damage = damaged_text() is not none
pub live can_recover = @is_stand_in or @has_older_damage

pub fn plan() -> Plan { @slot.value.plan() }

pub fn save(plan: Plan) {
  @has_older_damage = @can_recover
  @slot.set(Document.of(plan))
}

pub fn read_again() { @slot.read_again() }

// What's saved at this moment, even if this tab hasn't heard of it.
pub fn text() -> Text? { Storage.get(:unsent, key) }

// The newest saved text that can't be read.
pub fn damaged_text() -> Text? {
  texts = [
    text(),
    Storage.get(:unsent, key_set_aside),
    Storage.get(:local, key),
    Storage.get(:local, key_set_aside),
  ]
  texts.filter_map(it => it).first_where(it => document.read_saved(it) is none)
}

// A transfer as it's being entered, along with the walk between its two platforms.
import ./defined
import ./line { Riders }
import ./line_draft { Problem }
import ./network { Footpath, Network, Service, Transfer, WalkTime }

// `id` is none for a new transfer.
pub data TransferDraft {
  id: Int? = none,
  hub: Text,
  from: Service? = none,
  to: Service? = none,
  riders: Int? = none,
  walk: Int? = none,
}

pub fn TransferDraft.of(network: Network, transfer: Transfer) -> TransferDraft {
  Transfer { id, hub, from, to, riders, .. } = transfer
  var draft = TransferDraft { id, hub, riders }
  draft.choose(network, hub, from, to)
  draft
}

pub fn TransferDraft.footpath(self, network: Network) -> Footpath? {
  network.footpath(@hub, try @from, try @to)
}

// The services that riders could change to, which are those of other lines.
pub fn TransferDraft.onward_choices(self, network: Network) -> List<Service> {
  network.leaving(@hub).filter(service => service.line != @from?.line)
}

// A choice that no longer makes sense is cleared. If the platforms change, so does the walk, so
// that one which was typed for the old platforms isn't saved for the new.
pub fn TransferDraft.choose(edit self, network: Network, hub: Str, from: Service?, to: Service?) {
  path_before = @footpath(network)
  @hub = hub
  @from = network.arriving_at(hub).first_where(service => service == from)
  @to = @onward_choices(network).first_where(service => service == to)

  path = @footpath(network)
  if path_before is not none and path != path_before { @walk = none }
  if path is some(known) and @walk is none { @walk = network.entered_walk(known) }
}

// The network with this transfer in it. It fails with the first thing that needs mending.
pub fn TransferDraft.added_to(self, take network: Network) -> Network {
  claim if succeeds and defined.is_sound(old network) { defined.is_sound(result) }

  // What she typed is saved, and the lines and the limits are left alone.
  claim if succeeds {
    any it in result.transfers {
      it.hub == @hub and it.from == @from and it.to == @to and Int(it.riders) == @riders
    }
  }

  claim if succeeds and @footpath(old network) is some(path) {
    result.entered_walk(path) is some(minutes) and Int(minutes) == @walk
  }

  claim if succeeds {
    identical(result, Network { ..old network, transfers: result.transfers, walks: result.walks })
  }

  // Nobody is counted twice.
  claim if succeeds
      and defined.is_sound(old network)
      and defined.has_no_twins(old network.transfers) {
    defined.has_no_twins(result.transfers)
  }

  from = @from else fail Problem { message: "Choose the service that riders arrive on." }
  to = @to else fail Problem { message: "Choose the service that riders leave on." }
  riders = Riders.of(@riders else -1)
    else fail Problem { message: "Enter the riders an hour, as 0 to 100,000." }
  walk = WalkTime.of(@walk else -1)
    else fail Problem { message: "Enter the walk, as 0 to 30 minutes." }

  transfer = Transfer { id: @id else network.next_transfer_id(), hub: @hub, from, to, riders }
  if not network.serves(transfer) {
    fail Problem { message: "Those lines no longer meet at {@hub}." }
  }

  if network.has_twin_of(transfer) {
    fail Problem { message: "That transfer is already listed. Edit that one instead." }
  }

  path = @footpath(network) else panic("a transfer that's served has platforms")
  network.set_walk(path, walk)
  network.put_transfer(transfer)
  network
}

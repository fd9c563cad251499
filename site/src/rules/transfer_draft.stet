// A transfer as it's being entered, along with the walk between its two platforms.
import ./defined
import ./line { Riders }
import ./network { Footpath, Network, Promise, PromisedWait, Service, Transfer, WalkTime }
import ./problem { Problem }

// `id` is none for a new transfer. The promise is kept as text, so that what isn't a whole number
// can't be taken for a blank.
pub data TransferDraft {
  id: Int? = none,
  hub: Text,
  from: Service? = none,
  to: Service? = none,
  riders: Int? = none,
  walk: Int? = none,
  least_wait: Text = "",
  longest_wait: Text = "",
}

pub fn TransferDraft.of(network: Network, transfer: Transfer) -> TransferDraft {
  Transfer { id, hub, from, to, riders, promise } = transfer
  var draft = TransferDraft { id, hub, riders }
  if promise.least is some(minutes) { draft.least_wait = "{minutes}" }
  if promise.longest is some(minutes) { draft.longest_wait = "{minutes}" }
  draft.choose(network, hub, from, to)
  draft
}

pub fn TransferDraft.footpath(self, network: Network) -> Footpath? {
  network.footpath(@hub, try @from, try @to)
}

// The services that riders could change to, which are those of other lines.
pub fn TransferDraft.onward_choices(self, network: Network) -> List<Service> {
  network.leaving(@hub).filter(service => service.line != @from?.line)
}

// A choice that no longer makes sense is cleared. If the platforms change, so does the walk, so
// that one which was typed for the old platforms isn't saved for the new.
pub fn TransferDraft.choose(edit self, network: Network, hub: Str, from: Service?, to: Service?) {
  path_before = @footpath(network)
  @hub = hub
  @from = network.arriving_at(hub).first_where(service => service == from)
  @to = @onward_choices(network).first_where(service => service == to)

  path = @footpath(network)
  if path_before is not none and path != path_before { @walk = none }
  if path is some(known) and @walk is none { @walk = network.entered_walk(known) }
}

// The walk that's entered for these platforms and the one that saving would put in its place, if
// they differ.
pub fn TransferDraft.walk_change(self, network: Network) -> (WalkTime, WalkTime)? {
  entered = try network.entered_walk(try @footpath(network))
  typed = try WalkTime.of(try @walk)
  if typed == entered { none } else { (entered, typed) }
}

spec fn is_typed(wait: PromisedWait?, typed: Str) -> Bool {
  if wait is some(minutes) {
    typed.trim().to_int() == Int(minutes)
  } else {
    typed.trim().is_empty()
  }
}

fn promised_wait(typed: Str, side: Str) -> PromisedWait? {
  claim if succeeds { is_typed(result, typed) }

  if typed.trim().is_empty() { return none }
  minutes = PromisedWait.of(typed.trim().to_int() else -1) else fail Problem {
    message: "Enter the {side} wait as 0 to 59 whole minutes, or leave it blank.",
  }

  minutes
}

fn TransferDraft.promise(self) -> Promise {
  claim if succeeds {
    is_typed(result.least, @least_wait) and is_typed(result.longest, @longest_wait)
  }

  (least, longest) = (promised_wait(@least_wait, "least"), promised_wait(@longest_wait, "longest"))
  if least is some(low) and longest is some(high) and low > high {
    fail Problem { message: "The least wait can't be above the longest." }
  }

  Promise { least, longest }
}

// The network with this transfer in it. It fails with the first thing that needs mending.
pub fn TransferDraft.added_to(self, take network: Network) -> Network {
  claim if succeeds and defined.is_sound(old network) { defined.is_sound(result) }

  // What she typed is saved, and the lines and the limits are left alone.
  claim if succeeds {
    any it in result.transfers {
      it.hub == @hub
        and it.from == @from
        and it.to == @to
        and Int(it.riders) == @riders
        and is_typed(it.promise.least, @least_wait)
        and is_typed(it.promise.longest, @longest_wait)
    }
  }

  claim if succeeds and @footpath(old network) is some(path) {
    result.entered_walk(path) is some(minutes) and Int(minutes) == @walk
  }

  // No walk that she has entered is lost or replaced, but the one that she was warned of.
  claim if succeeds {
    every path: Footpath {
      if (old network).entered_walk(path) is some(was) {
        result.entered_walk(path) is some(now)
          and (now == was
            or (@footpath(old network) == path and @walk_change(old network) == (was, now)))
      }
    }
  }

  // And a warning is true.
  claim if succeeds and @walk_change(old network) is some((was, now)) {
    @footpath(old network) is some(path)
      and (old network).entered_walk(path) == was
      and result.entered_walk(path) == now
      and was != now
  }

  claim if succeeds {
    identical(result, Network { ..old network, transfers: result.transfers, walks: result.walks })
  }

  // Nobody is counted twice.
  claim if succeeds
      and defined.is_sound(old network)
      and defined.has_no_twins(old network.transfers) {
    defined.has_no_twins(result.transfers)
  }

  from = @from else fail Problem { message: "Choose the service that riders arrive on." }
  to = @to else fail Problem { message: "Choose the service that riders leave on." }
  riders = Riders.of(@riders else -1)
    else fail Problem { message: "Enter the riders an hour, as 0 to 100,000." }
  walk = WalkTime.of(@walk else -1)
    else fail Problem { message: "Enter the walk, as 0 to 30 minutes." }

  id = @id else network.next_transfer_id()
  transfer = Transfer { id, hub: @hub, from, to, riders, promise: @promise() }
  if not network.serves(transfer) {
    fail Problem { message: "Those lines no longer meet at {@hub}." }
  }

  if network.has_twin_of(transfer) {
    fail Problem { message: "That transfer is already listed. Edit that one instead." }
  }

  path = @footpath(network) else panic("a transfer that's served has platforms")
  network.set_walk(path, walk)
  network.put_transfer(transfer)
  network
}

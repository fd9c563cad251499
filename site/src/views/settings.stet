// The limits that a proposal has to keep, and the delays that it's judged against.
import ../changes
import ../rules/network { Caution, Delay, Fleet, HoldLimit, Network }
import ../workspace
import ./steady

pub view Settings() {
  live network = workspace.network
  live fleet: Fleet = @network.fleet
  live max_hold: HoldLimit = @network.max_hold
  live delay: Delay = @network.delay

  <section aria-label="Limits">
    <h2>"Limits"</h2>
    <div class="settings" on.pointerdown={steady.anchor(event)}>
      <label>
        "Buses in the fleet"
        <input
          type="number"
          min="0"
          max="9999"
          value={@fleet}
          on.change={changes.revise(Network { ..@network, fleet: value })}
        />
      </label>
      <label>
        "Longest hold, min"
        <input
          type="number"
          min="0"
          max="15"
          value={@max_hold}
          on.change={changes.revise(Network { ..@network, max_hold: value })}
        />
      </label>
      <label>
        "Small delay, min"
        <input
          type="number"
          min="1"
          max="5"
          value={@delay}
          on.change={changes.revise(Network { ..@network, delay: value })}
        />
      </label>
      <label>
        "Expect it on"
        <select
          value={@network.caution}
          on.change={changes.revise(Network { ..@network, caution: value })}
        >
          for caution in Caution.all { <option value={caution.name}>{caution.label}</option> }
        </select>
      </label>
    </div>
    <p class="muted footnote">
      "The search weighs the waits against holding riders aboard, and against the connections that this delay would break."
    </p>
  </section>
}

// A line's stops and running times, laid out down its route.
import icons { Icon }
import text_search
import widgets/combobox
import ../rules/line_draft { LineDraft, StopDraft }
import ../workspace

pub view StopFields(edit draft: LineDraft) {
  live last = @draft.stops.size - 1

  <h3>"Route"</h3>
  <p class="muted hint">
    "List the two ends, and each hub between them. Lines meet where a place has the same name."
  </p>
  <ol class="route color-{@draft.color}">
    for at, stop in @draft.stops {
      <li>
        <div class="stop">
          // allow(old-index): the combobox calls its handlers at the key or the click, with no wait.
          <Place stop={edit @draft.stops[at]} number={at + 1}/>
          <button
            type="button"
            class="ghost icon"
            aria-label="Add a stop before stop {at + 1}"
            data-tip="Add a stop above"
            on.click={@draft.insert_stop(at)}
          >
            <Icon name={icons.plus}/>
          </button>
          <button
            type="button"
            class="ghost icon"
            aria-label="Remove stop {at + 1}"
            disabled={@last < 2}
            on.click={@draft.remove_stop(stop.id)}
          >
            <Icon name={icons.x}/>
          </button>
        </div>
        if 0 < at < @last { <Passing stop={edit @draft.stops[at]} number={at + 1}/> }
        if at < @last { <Runs stop={edit @draft.stops[at]} number={at + 1}/> }
      </li>
    }
  </ol>
  <button type="button" class="small add" on.click={@draft.insert_stop(@draft.stops.size)}>
    "Add a stop at the end"
  </button>
}

view Place(edit stop: StopDraft, number: Int) {
  live known = workspace.network.places().filter(place => text_search.contains(place, @stop.place))

  <div class="place">
    <combobox.Combobox
      aria-label="Stop {number}"
      placeholder="Place"
      text={@stop.place}
      options={@known}
      on.input={@stop.place = value}
      on.pick={@stop.place = value}
    >
      view row(place) { {place} }
    </combobox.Combobox>
  </div>
  <input
    class="platform"
    aria-label="Platform at stop {number}"
    placeholder="Platform"
    value={edit @stop.platform}
  />
}

view Passing(edit stop: StopDraft, number: Int) {
  <div class="numbers">
    <span>
      <input
        type="number"
        aria-label="Riders aboard at stop {number}"
        placeholder="0"
        value={edit @stop.aboard}
      />
      "stay aboard an hour, each way."
    </span>
    <span>
      "Held today"
      <input
        type="number"
        aria-label="Hold out at stop {number}"
        placeholder="0"
        value={edit @stop.hold_out}
      />
      "min out,"
      <input
        type="number"
        aria-label="Hold back at stop {number}"
        placeholder="0"
        value={edit @stop.hold_back}
      />
      "back"
    </span>
  </div>
}

view Runs(edit stop: StopDraft, number: Int) {
  <div class="numbers runs">
    <span>
      <Icon name={icons.arrow_down}/>
      <input type="number" aria-label="Minutes out from stop {number}" value={edit @stop.run_out}/>
      "min running out"
    </span>
    <span>
      <Icon name={icons.arrow_up}/>
      <input
        type="number"
        aria-label="Minutes back to stop {number}"
        placeholder={@stop.run_out.map(minutes => "{minutes}")}
        value={edit @stop.run_back}
      />
      "min running back"
    </span>
  </div>
}

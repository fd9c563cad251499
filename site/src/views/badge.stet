import icons { Icon }
import ../rules/line { Line }
import ../rules/report { Outcome }
import ../rules/wording

// A line's name on its color, as it would be on the front of the bus.
pub view Badge(line: Line) {
  <span class="line-badge color-{line.color}" class.is-train={line.kind == :train}>
    {line.name}
  </span>
}

pub view Arrow() { <Icon name={icons.arrow_right} class="arrow"/> }

// How many minutes of waiting a transfer gains or loses.
pub view Change(outcome: Outcome) {
  minutes = wording.in_minutes(outcome.change().abs())

  <span class="change {outcome.verdict().name}">
    match outcome.verdict() {
      :gains => "gains {minutes}"
      :loses => "loses {minutes}"
      :same => "same"
    }
  </span>
}

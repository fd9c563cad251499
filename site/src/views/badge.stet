import icons { Icon }
import ../rules/line { Line }

// A line's name on its color, as it would be on the front of the bus.
pub view Badge(line: Line) {
  <span class="line-badge color-{line.color}" class.is-train={line.kind == :train}>
    {line.name}
  </span>
}

pub view Arrow() { <Icon name={icons.arrow_right} class="arrow"/> }

// What a network with no hubs shows in place of the clocks.
import icons { Icon }
import ../files
import ../workspace
import ./line_editor

pub view FirstSteps() {
  <section class="card first-steps">
    <Icon name={icons.bus_front}/>
    <h2>
      if workspace.network.lines.is_empty() {
        "Start with your lines"
      } else {
        "No two lines meet yet"
      }
    </h2>
    <ol>
      <li>"Add each line, with its frequency and running times."</li>
      <li>"Any place where two lines call becomes a hub, with a clock."</li>
      <li>"Add the transfers that riders make there, and enter your fleet."</li>
    </ol>
    <div class="row">
      <button class="primary" on.click={line_editor.add_line()}>
        if workspace.network.lines.is_empty() { "Add the first line" } else { "Add another line" }
      </button>
      <button on.click={files.open_sample()}>"See the sample city"</button>
    </div>
  </section>
}

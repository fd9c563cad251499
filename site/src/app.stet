import widgets/dialog
import widgets/shortcuts
import widgets/tabs
import widgets/toasts
import widgets/tooltips
import ./display
import ./rules/report { Version }
import ./tuning
import ./views/advice { Advice, Warnings }
import ./views/hubs { Hubs }
import ./views/line_editor { LineEditor }
import ./views/line_list { LineList }
import ./views/settings { Settings }
import ./views/steady
import ./views/summary { Summary }
import ./views/timetable_table { TimetableTable }
import ./views/top_bar { TopBar }
import ./views/transfer_editor { TransferEditor }
import ./views/transfer_table { TransferTable }
import ./views/walk_table { WalkTable }
import ./workspace

table Sheet | label: Str {
  clocks    | "Clocks"
  transfers | "Transfers"
  timetable | "Timetable"
  walks     | "Walks"
}

type Step = undo | redo

const commands: List<shortcuts.Command<Step>> = [
  shortcuts.Command { id: Step.undo, label: "Undo", keys: "mod+z" },
  shortcuts.Command { id: Step.redo, label: "Redo", keys: "mod+shift+z" },
]

view Page() {
  var listener = shortcuts.Listener()

  <div
    class="app"
    on.keydown={
      if event.key == "Escape" { tuning.cancel() }
      step = @listener.press(event, commands) else return
      match step {
        :undo => workspace.undo()
        :redo => workspace.redo()
      }
    }
  >
    <TopBar/>
    <main on.mouseleave={steady.leave_pane(event)}>
      <Warnings/>
      <Summary/>
      <Advice/>
      <Sheets/>
    </main>
    <aside on.mouseleave={steady.leave_pane(event)}><LineList/><Settings/></aside>
    <LineEditor/>
    <TransferEditor/>
    <dialog.ConfirmDialog/>
    <toasts.ToastList/>
    <tooltips.Tooltips/>
  </div>
}

view Sheets() {
  var sheet = Sheet.clocks

  <div class="views">
    <tabs.Tabs
      id="sheets"
      aria-label="Views"
      items={Sheet.all}
      selected={@sheet}
      on.select={@sheet = value}
    >
      view label(item) { {item.label} }
    </tabs.Tabs>
    if @sheet == :clocks { <VersionSwitch/> }
  </div>
  <tabs.Panel id="sheets" class="sheet-panel">
    match @sheet {
      :clocks => <Hubs/>
      :transfers => <div class="card"><TransferTable/></div>
      :timetable => <div class="card"><TimetableTable/></div>
      :walks => <div class="card"><WalkTable/></div>
    }
  </tabs.Panel>
}

view VersionSwitch() {
  <div class="segmented" role="group" aria-label="Timetable to show">
    for version in Version.all {
      <button
        aria-pressed={display.version == version}
        disabled={version == :proposed and not workspace.has_proposal}
        on.click={display.show(version)}
      >
        if version == :today { "Today" } else { "Proposed" }
      </button>
    }
  </div>
}

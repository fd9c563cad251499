import icons { Icon }
import uploads
import widgets/menus
import ../changes
import ../files
import ../rules/network { Network }
import ../searching
import ../store
import ../workspace

pub view TopBar() {
  <header class="top">
    <h1><Icon name={icons.clock_4}/>"Bus Connection Tuner"</h1>
    <input
      class="network-name"
      aria-label="Name of the network"
      placeholder="Name this network"
      value={workspace.network.name}
      on.change={changes.revise(Network { ..workspace.network, name: value })}
    />
    <div class="tools">
      <button
        class="ghost icon"
        aria-label="Undo"
        data-tip="Undo"
        disabled={not workspace.can_undo}
        on.click={workspace.undo()}
      >
        <Icon name={icons.undo_2}/>
      </button>
      <button
        class="ghost icon"
        aria-label="Redo"
        data-tip="Redo"
        disabled={not workspace.can_redo}
        on.click={workspace.redo()}
      >
        <Icon name={icons.redo_2}/>
      </button>
      <uploads.FileButton
        class="ghost"
        accept=".json"
        multiple={false}
        on.files={for file in value { files.open(file) }}
      >
        "Open"
      </uploads.FileButton>
      <FileMenu/>
    </div>
    <SearchButton/>
  </header>
}

view FileMenu() {
  <menus.Menu class="ghost">
    view label() { "More" <Icon name={icons.chevron_down}/> }
    <menus.MenuItem on.click={files.download_plan()}>"Download the plan"</menus.MenuItem>
    if store.can_recover {
      <menus.MenuItem on.click={files.download_damaged_plan()}>
        "Download the plan that can't be read"
      </menus.MenuItem>
    }
    <menus.MenuItem disabled={not workspace.has_proposal} on.click={changes.discard_proposal()}>
      "Discard the proposal"
    </menus.MenuItem>
    <menus.MenuItem on.click={files.start_empty()}>"Start a new network"</menus.MenuItem>
    <menus.MenuItem on.click={files.open_sample()}>"Open the sample city"</menus.MenuItem>
  </menus.Menu>
}

view SearchButton() {
  live is_running = searching.search.running

  <button
    class="search"
    style.--progress="{if @is_running { searching.progress * 100.0 } else { 100.0 }}%"
    disabled={workspace.network.lines.is_empty()}
    on.click={if @is_running { searching.finish() } else { searching.search() }}
  >
    if @is_running {
      <Icon name={icons.square}/>"Stop searching"
    } else {
      <Icon name={icons.sparkles}/>
      if workspace.has_proposal { "Search again" } else { "Find better times" }
    }
  </button>
}

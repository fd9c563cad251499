import icons { Icon }
import widgets/toasts
import ./rules/report { Version }
import ./searching
import ./views/hubs { Hubs }
import ./views/summary { Summary }
import ./workspace

view Page() {
  <div class="app">
    <header class="top">
      <h1><Icon name={icons.clock_4}/>"Bus Connection Tuner"</h1>
      <SearchButton/>
    </header>
    <main>
      <Summary/>
      <VersionSwitch/>
      <Hubs/>
    </main>
    <toasts.ToastList/>
  </div>
}

view SearchButton() {
  live is_running = searching.search.running

  <button
    class="search"
    style.--progress="{if @is_running { searching.progress * 100.0 } else { 100.0 }}%"
    disabled={workspace.network.transfers.is_empty()}
    on.click={if @is_running { searching.finish() } else { searching.search() }}
  >
    if @is_running {
      <Icon name={icons.square}/>"Stop searching"
    } else {
      <Icon name={icons.sparkles}/>
      if workspace.has_proposal { "Search again" } else { "Find better times" }
    }
  </button>
}

view VersionSwitch() {
  <div class="segmented" role="group" aria-label="Timetable to show">
    for version in Version.all {
      <button
        aria-pressed={workspace.version == version}
        disabled={version == :proposed and not workspace.has_proposal}
        on.click={workspace.show(version)}
      >
        if version == :today { "Today" } else { "Proposed" }
      </button>
    }
  </div>
}

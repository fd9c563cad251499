import icons { Icon }
import ./views/hubs { Hubs }

view Page() {
  <div class="app">
    <header class="top">
      <h1><Icon name={icons.clock_4}/>"Bus Connection Tuner"</h1>
    </header>
    <main><Hubs/></main>
  </div>
}

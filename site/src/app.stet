import site
import widgets/tabs
import ./clipboard { Checklist, JobTabs }
import ./controls { Beads, Pump }
import ./settings { Settings }
import ./stage { Stage }

const config = site.Config { base: "./", wasm: ["site/src/engine"] }

view Page() {
  <main class="page light">
    <header>
      <h1>"Beanbag Through the Doorway"</h1>
      <JobTabs/>
    </header>
    <tabs.Panel id="jobs" class="game">
      <Stage/>
      <footer><Settings/></footer>
      <aside><Checklist/><Pump/><Beads/></aside>
    </tabs.Panel>
  </main>
}

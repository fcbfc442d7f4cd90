import site
import widgets/tabs
import ./clipboard { Checklist, JobTabs }
import ./controls { Beads, Pump }
import ./help { Hints, KeysButton, run_shortcut }
import ./settings { Settings }
import ./speaker
import ./stage { Stage }

const config = site.Config { base: "./", wasm: ["site/src/engine"] }

view Page() {
  <main
    class="page light"
    on.keydown={
      run_shortcut(event)
      speaker.wake()
    }
    on.pointerdown={if not event.touch { speaker.wake() }}
    on.pointerup={speaker.wake()}
  >
    <header>
      <h1>"Beanbag Through the Doorway"</h1>
      <JobTabs/>
    </header>
    <tabs.Panel id="jobs" class="game">
      <Stage/>
      <footer>
        <Hints/>
        <div class="settings"><Settings/><KeysButton/></div>
      </footer>
      <aside><Checklist/><Pump/><Beads/></aside>
    </tabs.Panel>
  </main>
}

import site
import widgets/tabs
import widgets/toasts
import ./checklist { Checklist }
import ./controls { Beads, Pump }
import ./hall_bar { HallBar }
import ./help { BuildingHints, Hints, KeysButton, run_shortcut }
import ./job_tabs { JobTabs }
import ./play
import ./settings { Settings }
import ./sharing { BrowserCopier, Copier }
import ./speaker
import ./stage { Stage }
import ./toolbox { Toolbox }
import ./workbench { Workbench }

const config = site.Config { base: "./", wasm: ["site/src/engine"] }

with Copier = BrowserCopier {}

view Page() {
  <main
    class="page light"
    on.keydown={
      run_shortcut(event)
      speaker.wake()
    }
    on.pointerdown={if not event.touch { speaker.wake() }}
    on.pointerup={speaker.wake()}
  >
    <header>
      <h1>"Beanbag Through the Doorway"</h1>
      <JobTabs/>
    </header>
    <tabs.Panel id="jobs" class="game">
      if play.assignment is some(assignment) {
        <Stage assignment={assignment}/>
      } else {
        <Workbench/>
      }
      <footer>
        if play.is_building { <BuildingHints/> } else { <Hints/> }
        <div class="settings"><Settings/><KeysButton/></div>
      </footer>
      <aside>
        if play.job is none { <HallBar/> }
        if play.assignment is some(assignment) {
          <Checklist items={assignment.checklist()}/><Pump/><Beads/>
        } else {
          <Toolbox/>
        }
      </aside>
    </tabs.Panel>
    <toasts.ToastList/>
  </main>
}

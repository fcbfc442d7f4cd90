import site
import ./controls { Beads, Pump }
import ./stage { Stage }

const config = site.Config { base: "./", wasm: ["site/src/engine"] }

view Page() {
  <main class="page light">
    <header><h1>"Beanbag Through the Doorway"</h1></header>
    <div class="game">
      <Stage/>
      <aside><Pump/><Beads/></aside>
    </div>
  </main>
}

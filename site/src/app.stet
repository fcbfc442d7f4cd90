import site
import ./controls { Pump }
import ./stage { Stage }

const config = site.Config { base: "./", wasm: ["site/src/engine"] }

view Page() {
  <main>
    <h1>"Beanbag Through the Doorway"</h1>
    <Stage/>
    <Pump/>
  </main>
}

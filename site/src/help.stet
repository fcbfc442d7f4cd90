// The hints under the picture, and the keyboard's shortcuts.
import icons { Icon }
import widgets/dialog
import widgets/shortcuts { Command }
import ./controls
import ./play
import ./settings

type Shortcut = pump | zipper | cut_away | sound | take_back | restart

const commands: List<Command<Shortcut>> = [
  Command { id: :pump, label: "Pump, or open the valve", keys: "p" },
  Command { id: :zipper, label: "Open or close the zipper", keys: "z" },
  Command { id: :cut_away, label: "See inside, or don't", keys: "x" },
  Command { id: :sound, label: "Turn the sound on or off", keys: "m" },
  Command { id: :take_back, label: "Take back the last grab", keys: "b" },
  Command { id: :restart, label: "Restart the job", keys: "r" },
]

var listener = shortcuts.Listener()

pub fn run_shortcut(event: KeyEvent) {
  if event.repeat { return }
  shortcut = @listener.press(event, commands) else return
  match shortcut {
    :pump => controls.toggle_pump()
    :zipper => play.toggle_zipper()
    :cut_away => settings.toggle_cut_away()
    :sound => settings.toggle_sound()
    :take_back => play.give(:take_back)
    :restart => play.restart()
  }
}

pub view Hints() {
  <ul class="hints">
    <li class="turn-sideways"><b>"Turn your phone"</b>" sideways for a bigger sofa."</li>
    <li><b>"Grab"</b>" the sofa or a heavy thing, and drag it."</li>
    <li><b>"Shove and knead"</b>" with a fist, by starting your drag in the air."</li>
    <li>
      <b class="pressed">"Blue lines"</b>
      " join beads that press hard. That's all the stiffness there is."
    </li>
  </ul>
}

pub view BuildingHints() {
  <ul class="hints">
    <li class="turn-sideways"><b>"Turn your phone"</b>" sideways for a bigger picture."</li>
    <li><b>"Choose a tool"</b>", and use it on the picture. Escape cancels a drag."</li>
    <li>
      <b>"Without a mouse"</b>
      ", Tab to the picture. The arrows move, and Space starts or ends an edit."
    </li>
    <li><b>"Try it yourself"</b>", since nothing checks that a hall can be finished."</li>
  </ul>
}

pub view KeysButton() {
  var is_open = false

  <button class="ghost small wide-only" on.click={@is_open = true}>
    <Icon name={icons.keyboard}/>"Keys"
  </button>
  if @is_open {
    <dialog.Dialog aria-label="Keys" on.close={@is_open = false}>
      <h2>"Keys"</h2>
      <p>"These work in the middle of a drag, so you can lock the sofa while you hold it."</p>
      <shortcuts.Sheet commands={commands}/>
      <p>
        "To play without a mouse, Tab to the picture. The arrow keys move your hand, and Space closes or opens it."
      </p>
      <footer><button on.click={@is_open = false}>"Close"</button></footer>
    </dialog.Dialog>
  }
}

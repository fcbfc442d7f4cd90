// The controls beside the picture while a hall is being built.
import icons { Icon }
import ./drafting
import ./hall/edits { Tool }
import ./hall/plan { Plan, most_walls }
import ./hall/words { refusal_words }
import ./my_hall
import ./physics/things { Thing }

const tools = [Tool.wall, Tool.rug, Tool.move, Tool.remove] + Thing.all.map(it => Tool.thing(it))

table label_of(tool: Tool) -> Str {
  :wall         => "Wall"
  :rug          => "Rug"
  :move         => "Move"
  :remove       => "Remove"
  :thing(thing) => thing.label
}

table icon_of(tool: Tool) -> icons.Drawing {
  :wall                 => icons.brick_wall
  :rug                  => icons.square_dashed
  :move                 => icons.move
  :remove               => icons.eraser
  :thing(:bowling_ball) => icons.circle_dot
  :thing(:pumpkin)      => icons.apple
  :thing(:kettlebell)   => icons.weight
  :thing(:cat)          => icons.cat
}

table advice_for(tool: Tool, walls: Int) -> Text {
  :wall     | _ => "Drag from corner to corner to draw a wall. You've used {walls} of {most_walls}."
  :rug      | _ => "Drag from corner to corner around where the sofa must end up."
  :move     | _ => "Drag a wall, the rug, the sofa or a heavy thing."
  :remove   | _ => "Press a wall or a heavy thing to take it away."
  :thing(_) | _ => "Press where its middle goes. It will have to ride on the sofa."
}

pub view Toolbox() {
  <section class="toolbox" aria-label="Building">
    <div class="tools" role="radiogroup" aria-label="Tool">
      for i, tool in tools key i {
        <label>
          <input
            type="radio"
            name="tool"
            checked={tool == drafting.tool}
            on.change={drafting.choose(tool)}
          />
          <Icon name={icon_of(tool)}/>{label_of(tool)}
        </label>
      }
    </div>
    if drafting.refusal is some(why) {
      <p class="advice danger" role="alert">{refusal_words(why)}</p>
    } else {
      <p class="advice">{advice_for(drafting.tool, my_hall.hall.walls.size)}</p>
    }
    <footer class="settings">
      <label>
        <input
          type="checkbox"
          role="switch"
          checked={my_hall.hall.must_be_locked}
          on.change={my_hall.change_to(Plan { ..my_hall.hall, must_be_locked: checked })}
        />
        "Must be locked"
      </label>
      <button disabled={not my_hall.can_undo} on.click={my_hall.undo()}>
        <Icon name={icons.undo_2}/>"Undo"
      </button>
    </footer>
  </section>
}

// The controls beside the picture while a hall is being built.
import icons { Icon }
import ./hall/plan { Plan }
import ./my_hall

pub view Toolbox() {
  <section class="toolbox" aria-label="Tools">
    <footer class="settings">
      <label>
        <input
          type="checkbox"
          role="switch"
          checked={my_hall.hall.must_be_locked}
          on.change={my_hall.change_to(Plan { ..my_hall.hall, must_be_locked: checked })}
        />
        "Must be locked"
      </label>
      <button disabled={not my_hall.can_undo} on.click={my_hall.take_back()}>
        <Icon name={icons.undo_2}/>"Undo"
      </button>
    </footer>
  </section>
}

// The checklist of the job or the hall that's being played, with Take back and Restart.
import icons { Icon }
import ./game/jobs { Item }
import ./play
import ./tap_button { TapButton }

live title: Text = play.job?.title else if play.is_visiting { "A friend's hall" } else { "My hall" }

pub view Checklist(items: [Item]) {
  <section class="job" aria-label="The job">
    <header>
      <h2>{@title}</h2>
      <div class="retries">
        <TapButton
          class="ghost small"
          disabled={not play.gauges.can_take_back}
          on.press={play.give(:take_back)}
        >
          <Icon name={icons.undo_2}/>"Take back"
        </TapButton>
        <button class="ghost small" on.click={play.restart()}>
          <Icon name={icons.rotate_ccw}/>"Restart"
        </button>
      </div>
    </header>
    if play.job is some(job) {
      <p>{job.advice()}</p>
    } else if items.any(item => item.check is :carries(_, _)) {
      <p>"Each heavy thing has to ride on the sofa."</p>
    }
    if not items.is_empty() {
      <ul>
        for i, item in items key i {
          is_met = play.gauges.met.get(i) == true
          <li class.met={is_met}>
            <span class="tick" role="img" aria-label={if is_met { "Met:" } else { "Not yet:" }}>
              if is_met { <Icon name={icons.check}/> }
            </span>
            {item.words}
            if item.check is :has_spilled_into(_, _, _) and not play.gauges.is_done {
              " (now {play.gauges.in_carton})"
            }
          </li>
        }
      </ul>
      <progress aria-label="Holding steady" max="100" value={play.gauges.percent_held}></progress>
    }
  </section>
}

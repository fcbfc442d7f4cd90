// The list of jobs, and the checklist of the one that's being played.
import icons { Icon }
import widgets/tabs
import ./game/jobs { Job }
import ./play

// Free play is last, and has nothing to finish.
live jobs_left = Job.all.filter(job => job != :free_play and not play.is_finished(job))

// This is the next job that's still to do, or else an earlier one that was skipped.
live next_job =
  @jobs_left.first_where(job => Int(job) > Int(play.job)) else @jobs_left.first() else :free_play

pub view JobTabs() {
  <tabs.Tabs
    id="jobs"
    aria-label="Jobs"
    items={Job.all}
    selected={play.job}
    on.select={if value != play.job { play.begin(value) }}
  >
    view label(job) {
      {job.label}
      if play.is_finished(job) {
        <span class="finished">
          <Icon name={icons.check}/><span class="sr-only">"(done)"</span>
        </span>
      }
    }
  </tabs.Tabs>
}

pub view Checklist() {
  <section class="job" aria-label="The job">
    <header>
      <h2>{play.job.title}</h2>
      <button class="ghost small" on.click={play.begin(play.job)}>
        <Icon name={icons.rotate_ccw}/>"Restart"
      </button>
    </header>
    <p>{play.job.advice()}</p>
    if play.job != :free_play {
      <ul>
        for i, item in play.job.checklist() key i {
          is_met = play.gauges.met.get(i) == true
          <li class.met={is_met}>
            <span class="tick" role="img" aria-label={if is_met { "Met:" } else { "Not yet:" }}>
              if is_met { <Icon name={icons.check}/> }
            </span>
            {item.words}
            if item.check is :has_spilled_into(_, _, _) and not play.gauges.is_done {
              " (now {play.gauges.in_carton})"
            }
          </li>
        }
      </ul>
      <progress aria-label="Holding steady" max="100" value={play.gauges.percent_held}></progress>
    }
  </section>
}

pub view Stamp() {
  <div class="stamp-place" role="status">
    if play.gauges.is_done {
      <div class="stamp">
        <strong>
          if @jobs_left.is_empty() { "All moved in!" } else { "Job done!" }
        </strong>
        <button class="primary" on.click={play.begin(@next_job)}>"Next: {@next_job.title}"</button>
      </div>
    }
  </div>
}

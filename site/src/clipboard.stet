// The list of jobs, and the checklist of the one that's being played.
import icons { Icon }
import widgets/tabs
import ./game/jobs { Item, Job }
import ./play
import ./tap_button { TapButton }

// Free play is last, and has nothing to finish.
live jobs_left = Job.all.filter(job => job != :free_play and not play.is_finished(job))

// This is the next job that's still to do, or else an earlier one that was skipped.
fn job_after(done: Job) -> Job {
  @jobs_left.first_where(job => Int(job) > Int(done)) else @jobs_left.first() else :free_play
}

type Tab = job(Job) | my_hall

const all_tabs = Job.all.map(job => Tab.job(job)) + [Tab.my_hall]

live current_tab: Tab = if play.job is some(job) { :job(job) } else { :my_hall }

fn open(tab: Tab) {
  if tab == @current_tab { return }
  play.begin(if tab is :job(job) { :job(job) } else { :building })
}

pub view JobTabs() {
  <tabs.Tabs
    id="jobs"
    aria-label="Jobs"
    items={all_tabs}
    selected={@current_tab}
    on.select={open(value)}
  >
    view label(tab) {
      if tab is :job(job) { {job.label} } else { "My hall" }
      if tab is :job(job) and play.is_finished(job) {
        <span class="finished">
          <Icon name={icons.check}/><span class="sr-only">"(done)"</span>
        </span>
      }
    }
  </tabs.Tabs>
}

live title: Text = play.job?.title else if play.is_visiting { "A friend's hall" } else { "My hall" }

pub view Checklist(items: [Item]) {
  <section class="job" aria-label="The job">
    <header>
      <h2>{@title}</h2>
      <div class="retries">
        <TapButton
          class="ghost small"
          disabled={not play.gauges.can_take_back}
          on.press={play.give(:take_back)}
        >
          <Icon name={icons.undo_2}/>"Take back"
        </TapButton>
        <button class="ghost small" on.click={play.restart()}>
          <Icon name={icons.rotate_ccw}/>"Restart"
        </button>
      </div>
    </header>
    if play.job is some(job) {
      <p>{job.advice()}</p>
    } else if items.any(item => item.check is :carries(_, _)) {
      <p>"Each heavy thing has to ride on the sofa."</p>
    }
    if not items.is_empty() {
      <ul>
        for i, item in items key i {
          is_met = play.gauges.met.get(i) == true
          <li class.met={is_met}>
            <span class="tick" role="img" aria-label={if is_met { "Met:" } else { "Not yet:" }}>
              if is_met { <Icon name={icons.check}/> }
            </span>
            {item.words}
            if item.check is :has_spilled_into(_, _, _) and not play.gauges.is_done {
              " (now {play.gauges.in_carton})"
            }
          </li>
        }
      </ul>
      <progress aria-label="Holding steady" max="100" value={play.gauges.percent_held}></progress>
    }
  </section>
}

pub view Stamp() {
  <div class="stamp-place" role="status">
    if play.gauges.is_done {
      <div class="stamp">
        if play.job is some(job) {
          next = job_after(job)
          <strong>
            if @jobs_left.is_empty() { "All moved in!" } else { "Job done!" }
          </strong>
          <button class="primary" on.click={play.begin(:job(next))}>"Next: {next.title}"</button>
        } else {
          <strong>"Job done!"</strong>
          <button class="primary" on.click={play.begin(:building)}>"Back to building"</button>
        }
      </div>
    }
  </div>
}

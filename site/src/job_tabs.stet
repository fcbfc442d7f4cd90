// The tabs that choose a job or My hall, with a tick on each job that's finished.
import icons { Icon }
import widgets/tabs
import ./game/jobs { Job }
import ./play

type Tab = job(Job) | my_hall

const all_tabs = Job.all.map(job => Tab.job(job)) + [Tab.my_hall]

live current_tab: Tab = if play.job is some(job) { :job(job) } else { :my_hall }

fn open(tab: Tab) {
  if tab == @current_tab { return }
  play.begin(if tab is :job(job) { :job(job) } else { :building })
}

pub view JobTabs() {
  <tabs.Tabs
    id="jobs"
    aria-label="Jobs"
    items={all_tabs}
    selected={@current_tab}
    on.select={open(value)}
  >
    view label(tab) {
      if tab is :job(job) { {job.label} } else { "My hall" }
      if tab is :job(job) and play.is_finished(job) {
        <span class="finished">
          <Icon name={icons.check}/><span class="sr-only">"(done)"</span>
        </span>
      }
    }
  </tabs.Tabs>
}

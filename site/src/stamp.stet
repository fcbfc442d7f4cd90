// The stamp that lies over the picture once a try is done, with a button to what comes next.
import ./game/jobs { Job }
import ./play

// Free play is last, and has nothing to finish.
live jobs_left = Job.all.filter(job => job != :free_play and not play.is_finished(job))

// This is the next job that's still to do, or else an earlier one that was skipped.
fn job_after(done: Job) -> Job {
  @jobs_left.first_where(job => Int(job) > Int(done)) else @jobs_left.first() else :free_play
}

pub view Stamp() {
  <div class="stamp-place" role="status">
    if play.gauges.is_done {
      <div class="stamp">
        if play.job is some(job) {
          next = job_after(job)
          <strong>
            if @jobs_left.is_empty() { "All moved in!" } else { "Job done!" }
          </strong>
          <button class="primary" on.click={play.begin(:job(next))}>"Next: {next.title}"</button>
        } else {
          <strong>"Job done!"</strong>
          <button class="primary" on.click={play.begin(:building)}>"Back to building"</button>
        }
      </div>
    }
  </div>
}

// The player's own hall, with its best time and the changes that can be undone.
import storage
import extra/undo
import ./hall/kept { Kept }
import ./hall/plan { Hall, first_hall }
import ./play

const most_undone = 50

live kept = storage.slot(
  "hall",
  Kept { hall: first_hall },
  shows_notice: false,
  on.outside_change: follow_other_tab(),
)

var history = undo.History<Kept>.new(max_steps: most_undone)

// The hall that the history leads up to.
var latest: Hall? = none

pub live hall = @kept.value.hall
pub live best_tenths = @kept.value.best_tenths
pub live can_undo = @history.can_undo()
pub live is_unsaved = @kept.has_failed
pub live was_unreadable = @kept.is_unreadable

pub fn change_to(changed: Hall) {
  if changed.is_same_as(@hall) { return }
  var next = copy @kept.value
  @history.change(edit next, it => it.change_to(changed))
  save(next)
}

pub fn undo() {
  var next = copy @kept.value
  if @history.undo(edit next) { save(next) }
}

fn save(next: Kept) {
  @latest = next.hall
  @kept.set(next)
}

pub fn record_time(tried: Hall, tenths: Size) {
  // A visit to a friend's hall can't set it, even if that's just like this one.
  proved require play.mode is :trying(_)

  @kept.change(it => it.record_time(tried, tenths))
}

// Undo mustn't erase what was built in another browser tab.
fn follow_other_tab() {
  if @latest?.is_same_as(@hall) != true { @history.clear() }
}

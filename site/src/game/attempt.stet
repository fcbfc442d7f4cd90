// One try at a job.
import ../physics/world { World, ticks_a_second }
import ../rules/bag { stays_sealed }
import ../rules/vector { Vector }
import ./jobs { Item, Job }
import ./rooms { bead_count }

// The whole checklist has to stay met for this long, so that a toppling sofa doesn't count.
pub const ticks_to_hold = ticks_a_second * 3 / 2

// An order to toggle doesn't say which way, since what the page last saw may be out of date.
pub type Order = press(Vector) | let_go | toggle_pump | toggle_zipper

pub type Attempt {
  pub readonly room: World,
  job: Job,
  checklist: List<Item>,
  pub readonly met: List<Bool> = [],
  pub readonly ticks: Int = 0,
  pub readonly ticks_held: Int = 0,
}
  claim @room.bag.starting_count == bead_count
  claim identical(@checklist, @job.checklist())
  claim every method { @job == old @job }
  // No job but Pour is finished with fewer than 450 beads inside.
  claim every method {
    old @is_done() or not @is_done() or @job == :pour or @room.bag.inside_count() >= 450
  }

pub fn Attempt.new(job: Job) -> Attempt {
  claim not result.room.bag.was_ever_opened
  claim result.job == job and not result.is_done()

  Attempt { room: job.room.move_in(), job, checklist: job.checklist() }
}

// Once it's done it stays done, and the player can go on playing with the sofa.
pub fn Attempt.is_done(self) -> Bool { @ticks_held >= ticks_to_hold }

pub fn Attempt.obey(edit self, order: Order) {
  claim order is :toggle_zipper or stays_sealed(old @room.bag, @room.bag)

  match order {
    :press(pointer) => @room.press(pointer)
    :let_go => @room.let_go()
    :toggle_pump => @room.set_pumping(not @room.air.is_pumping)
    :toggle_zipper => @room.set_zipped(not @room.zip.is_closing)
  }
}

pub fn Attempt.tick(edit self) {
  claim stays_sealed(old @room.bag, @room.bag)

  @room.tick()
  @ticks += 1
  if @is_done() { return }
  @met = @checklist.map(it => it.check.is_met(@room))
  @ticks_held = if not @met.is_empty() and not @met.has(false) { @ticks_held + 1 } else { 0 }
}

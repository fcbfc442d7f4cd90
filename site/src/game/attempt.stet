// One try at a job.
import ../physics/world { World, ticks_a_second }
import ../rules/bag { stays_sealed }
import ../rules/vector { Vector }
import ./jobs { Item, Job }
import ./rooms { bead_count }

// The whole checklist has to stay met for this long, so that a toppling sofa doesn't count.
pub const ticks_to_hold = ticks_a_second * 3 / 2

pub type Order = press(Vector) | let_go | set_pumping(Bool) | set_zipped(Bool)

pub type Attempt {
  pub readonly room: World,
  checklist: List<Item>,
  pub readonly met: List<Bool> = [],
  pub readonly ticks: Int = 0,
  pub readonly ticks_held: Int = 0,
}
  claim @room.bag.starting_count == bead_count

pub fn Attempt.new(job: Job) -> Attempt {
  claim not result.room.bag.was_ever_opened

  Attempt { room: job.room.move_in(), checklist: job.checklist() }
}

// Once it's done it stays done, and the player can go on playing with the sofa.
pub fn Attempt.is_done(self) -> Bool { @ticks_held >= ticks_to_hold }

pub fn Attempt.obey(edit self, order: Order) {
  claim order is :set_zipped(false) or stays_sealed(old @room.bag, @room.bag)

  match order {
    :press(pointer) => @room.press(pointer)
    :let_go => @room.let_go()
    :set_pumping(is_pumping) => @room.set_pumping(is_pumping)
    :set_zipped(is_zipped) => @room.set_zipped(is_zipped)
  }
}

pub fn Attempt.tick(edit self) {
  claim stays_sealed(old @room.bag, @room.bag)

  @room.tick()
  @ticks += 1
  if @is_done() { return }
  @met = @checklist.map(it => it.check.is_met(@room))
  @ticks_held = if not @met.is_empty() and not @met.has(false) { @ticks_held + 1 } else { 0 }
}

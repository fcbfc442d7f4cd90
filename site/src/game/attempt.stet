// One try at a job or a hall.
import ../physics/world { World, ticks_a_second }
import ../rules/bag { stays_sealed }
import ../rules/vector { Vector }
import ./assignments { Assignment }
import ./jobs { Item }
import ./rooms { bead_count }

// The whole checklist has to stay met for this long, so that a toppling sofa doesn't count.
pub const ticks_to_hold = ticks_a_second * 3 / 2

// An order to toggle doesn't say which way, since what the page last saw may be out of date.
pub type Order = press(Vector) | let_go | toggle_pump | toggle_zipper

pub type Attempt {
  pub readonly room: World,
  assignment: Assignment,
  checklist: List<Item>,
  pub readonly met: List<Bool> = [],
  pub readonly ticks: Int = 0,
  pub readonly ticks_held: Int = 0,
  // This stops when the job is done.
  pub readonly ticks_taken: Size = 0,
}
  claim @room.bag.starting_count == bead_count
  claim identical(@checklist, @assignment.checklist())
  claim every method { @assignment == old @assignment }
  // No hall, and no job but Pour, is finished with fewer than 450 beads inside.
  claim every method {
    old @is_done()
      or not @is_done()
      or @assignment == :job(:pour)
      or @room.bag.inside_count() >= 450
  }

pub fn Attempt.new(assignment: Assignment) -> Attempt {
  claim not result.room.bag.was_ever_opened
  claim result.assignment == assignment and not result.is_done()

  Attempt { room: assignment.room().move_in(), assignment, checklist: assignment.checklist() }
}

// Once it's done it stays done, and the player can go on playing with the sofa.
pub fn Attempt.is_done(self) -> Bool { @ticks_held >= ticks_to_hold }

// What the clock shows, in tenths of a second.
pub fn Attempt.tenths(self) -> Size {
  claim 6 * result <= @ticks_taken < 6 * (result + 1)

  @ticks_taken / (ticks_a_second / 10)
}

pub fn Attempt.obey(edit self, order: Order) {
  claim order is :toggle_zipper or stays_sealed(old @room.bag, @room.bag)

  match order {
    :press(pointer) => @room.press(pointer)
    :let_go => @room.let_go()
    :toggle_pump => @room.set_pumping(not @room.air.is_pumping)
    :toggle_zipper => @room.set_zipped(not @room.zip.is_closing)
  }
}

pub fn Attempt.tick(edit self) {
  claim stays_sealed(old @room.bag, @room.bag)
  claim @ticks_taken == old @ticks_taken + if old @is_done() { 0 } else { 1 }

  @room.tick()
  @ticks += 1
  if @is_done() { return }
  @ticks_taken += 1
  @met = @checklist.map(it => it.check.is_met(@room))
  @ticks_held = if not @met.is_empty() and not @met.has(false) { @ticks_held + 1 } else { 0 }
}

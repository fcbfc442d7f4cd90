// One try at a job or a hall.
import ../physics/pace { ticks_a_second }
import ../physics/world { World }
import ../rules/bag { stays_sealed }
import ../rules/vector { Vector }
import ./assignments { Assignment }
import ./jobs { Item }
import ./rooms { bead_count }

// The whole checklist has to stay met for this long, so that a toppling sofa doesn't count.
pub const ticks_to_hold = ticks_a_second * 3 / 2

// An order to toggle doesn't say which way, since what the page last saw may be out of date.
// For the same reason there's `drag`, which is like `press`, but never closes the hand.
pub type Order =
  | press(Vector)
  | drag(Vector)
  | let_go
  | toggle_hand(Vector)
  | toggle_pump
  | toggle_zipper
  | take_back

pub type Attempt {
  pub readonly room: World,
  assignment: Assignment,
  checklist: List<Item>,
  // The room just before the last grab, until that's taken back.
  before_grab: World? = none,
  pub readonly met: List<Bool> = [],
  pub readonly ticks: Int = 0,
  pub readonly ticks_held: Int = 0,
  // This stops when the job is done.
  pub readonly ticks_taken: Size = 0,
}
  claim @room.bag.starting_count == bead_count
  claim identical(@checklist, @assignment.checklist())
  claim every method { @assignment == old @assignment }
  claim if @before_grab is some(earlier) {
    earlier.palm() is none and earlier.bag.starting_count == bead_count
  }
  // Nothing turns the clock back, and a job that's done stays done, with its time.
  claim every method { @ticks >= old @ticks and @ticks_taken >= old @ticks_taken }
  claim every method {
    not old @is_done() or (@is_done() and @ticks_taken == old @ticks_taken)
  }
  // No hall, and no job but Pour, is finished with fewer than 450 beads inside.
  claim every method {
    old @is_done()
      or not @is_done()
      or @assignment == :job(:pour)
      or @room.bag.inside_count() >= 450
  }

pub fn Attempt.new(assignment: Assignment) -> Attempt {
  claim not result.room.bag.was_ever_opened
  claim result.assignment == assignment and not result.is_done()
  claim result.before_grab is none

  Attempt { room: assignment.room().move_in(), assignment, checklist: assignment.checklist() }
}

// Once it's done it stays done, and the player can go on playing with the sofa.
pub fn Attempt.is_done(self) -> Bool { @ticks_held >= ticks_to_hold }

// What the clock shows, in tenths of a second.
pub fn Attempt.tenths(self) -> Size {
  claim 6 * result <= @ticks_taken < 6 * (result + 1)

  @ticks_taken / (ticks_a_second / 10)
}

pub fn Attempt.obey(edit self, order: Order) {
  claim order is :toggle_zipper or stays_sealed(old @room.bag, @room.bag)

  // No order puts a bead in or out, and only the zipper's stops it from closing.
  claim every i, bead in old @room.bag.beads { @room.bag.beads[i].is_inside == bead.is_inside }
  claim order is :toggle_zipper or old @room.zip.is_open or not @room.zip.is_open

  // The room is kept whenever the hand closes, and at no other time.
  claim if old @room.palm() is none and @room.palm() is not none {
    identical(@before_grab, some(old @room))
  } else {
    order is :take_back or identical(@before_grab, old @before_grab)
  }

  // Taking back gives that room, once, or else it does nothing at all.
  claim if order is :take_back and old @can_take_back() {
    old @before_grab is some(earlier)
      and @room.is_just_like(earlier)
      and @room.palm() is none
      and @before_grab is none
      and (old @is_done() or @ticks_held == 0)
  }

  claim if order is :take_back and not old @can_take_back() { identical(self, old self) }
  claim @ticks_taken == old @ticks_taken

  // A drag that goes on after it's been taken back does nothing.
  claim if order is :drag(_) and old @room.palm() is none { identical(self, old self) }

  match order {
    :press(pointer) => @press(pointer)
    :drag(pointer) => if @room.palm() is not none { @press(pointer) }
    :let_go => @room.let_go()
    :toggle_hand(pointer) => if @room.palm() is none { @press(pointer) } else { @room.let_go() }
    :toggle_pump => @room.set_pumping(not @room.air.is_pumping)
    :toggle_zipper => if @room.zip.is_open {
      @room.start_closing_zipper()
    } else {
      @room.open_zipper()
    }
    :take_back => @take_back()
  }
}

fn Attempt.press(edit self, pointer: Vector) {
  if @room.palm() is none { @before_grab = @room }
  @room.hold_at(pointer)
}

pub fn Attempt.can_take_back(self) -> Bool {
  // A grab can be taken back unless that would open the zipper, or put a bead in or out.
  claim result
    == (@before_grab is some(earlier)
      and (earlier.zip.is_shut() or not @room.zip.is_shut())
      and (@room.zip.is_open or not earlier.zip.is_open)
      and every i, bead in @room.bag.beads { earlier.bag.beads[i].is_inside == bead.is_inside })

  @before_grab is some(earlier) and @room.can_return_to(earlier)
}

fn Attempt.take_back(edit self) {
  earlier = @before_grab else return
  if not @room.can_return_to(earlier) { return }
  @room.return_to(earlier)
  @before_grab = none
  if not @is_done() { @ticks_held = 0 }
}

pub fn Attempt.tick(edit self) {
  claim stays_sealed(old @room.bag, @room.bag)
  claim @ticks_taken == old @ticks_taken + if old @is_done() { 0 } else { 1 }
  claim identical(@before_grab, old @before_grab)

  @room.tick()
  @ticks += 1
  if @is_done() { return }
  @ticks_taken += 1
  @met = @checklist.map(it => it.check.is_met(@room))
  @ticks_held = if not @met.is_empty() and not @met.has(false) { @ticks_held + 1 } else { 0 }
}

// What the player does to a room, with the hand, the pump and the zipper.
part of world

// Closes the hand at this point, or draws it there if it's already closed.
pub fn World.hold_at(edit self, pointer: Vector) {
  @pointer = pointer
  if @closed_hand is none {
    spot = @spot_to_grip(pointer)
    @closed_hand = Hand.close(edit @bodies, pointer, spot)
  }
}

// The middle of the nearest body, unless there's room here for a fist. There's never room for one
// inside the cover, even where it's empty.
pub fn World.spot_to_grip(self, pointer: Vector) -> Vector? {
  nearest = try @bodies.min_by(it => it.gap_to(pointer))
  is_near = nearest.gap_to(pointer) < fist_radius or encloses(@bag.cover, pointer)
  if is_near { nearest.position } else { none }
}

pub fn World.let_go(edit self) {
  claim @closed_hand is none

  if @closed_hand.take() is some(held) { @bodies.truncate(held.palm) }
}

// When the pump stops, the valve opens. An unzipped bag can't be pumped.
pub fn World.set_pumping(edit self, is_pumping: Bool) {
  @air.is_pumping = is_pumping and not @zip.is_open
}

pub fn World.open_zipper(edit self) {
  claim @zip.is_open and not @bag.is_shut

  @zip.open()
  @bag.set_shut(false)
  @air = Air {}
}

// The bag isn't shut until the zipper has run all the way, some ticks later.
pub fn World.start_closing_zipper(edit self) {
  claim not @zip.is_open and identical(@bag, old @bag)

  @zip.is_open = false
}

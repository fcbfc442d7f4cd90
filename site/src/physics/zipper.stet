// The zipper is a run of the cover's knots. Until it's shut, beads pass through them.
import ../rules/mouth { Mouth }

const seconds_to_close = 0.6

// A zipper is open, closing or shut. `closure` is 0 when it's open and 1 when it's shut. It closes
// slowly, so that it eases the beads in its mouth to one side or the other.
pub data Zipper { first_knot: Int, last_knot: Int, is_open: Bool = false, closure: F64 = 1.0 }

// It's on the bag's right shoulder.
pub fn Zipper.new(knot_count: Int) -> Zipper {
  Zipper { first_knot: knot_count / 10, last_knot: knot_count / 5 }
}

// The gap that it leaves runs between the solid knots at its two ends.
pub fn Zipper.mouth(self) -> Mouth {
  Mouth { first_knot: @first_knot - 1, last_knot: @last_knot + 1 }
}

pub fn Zipper.is_shut(self) -> Bool { @closure >= 1.0 }

pub fn Zipper.open(edit self) {
  @is_open = true
  @closure = 0.0
}

pub fn Zipper.pass(edit self, seconds: F64) {
  if not @is_open { @closure = min(@closure + seconds / seconds_to_close, 1.0) }
}

// How much of its usual thickness a knot has, as far as a bead can tell.
pub fn Zipper.solidity(self, knot: Int) -> F64 {
  if @first_knot <= knot <= @last_knot { @closure } else { 1.0 }
}

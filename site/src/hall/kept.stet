// What's saved of the player's own hall.
import json { Json }
import ./plan { Hall }

pub data Kept is Json { hall: Hall, best_tenths: Size? = none }

// Every piece is in the same place, and each wall as many times, whatever order they were drawn in.
spec fn is_same_hall(first: Hall, second: Hall) -> Bool {
  is_permutation(first.walls, second.walls)
    and (first.rug, first.sofa, first.things, first.must_be_locked)
      == (second.rug, second.sofa, second.things, second.must_be_locked)
}

pub fn Kept.change_to(edit self, hall: Hall) {
  // Any change clears the best time, and a hall that's the same changes nothing.
  claim if is_same_hall(hall, old @hall) {
    identical(self, old self)
  } else {
    @hall == hall and @best_tenths is none
  }

  if not hall.is_same_as(@hall) { self = Kept { hall } }
}

// Another browser tab may have changed the hall while `tried` was being played.
pub fn Kept.record_time(edit self, tried: Hall, tenths: Size) {
  claim identical(@hall, old @hall)
  claim if is_same_hall(tried, @hall) {
    @best_tenths == min(tenths, old @best_tenths else tenths)
  } else {
    @best_tenths == old @best_tenths
  }

  if not tried.is_same_as(@hall) or (@best_tenths is some(best) and best <= tenths) { return }
  @best_tenths = tenths
}

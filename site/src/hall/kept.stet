// What's saved of the player's own hall.
import json { Json }
import ./plan { Hall }

pub data Kept is Json { hall: Hall, best_tenths: Size? = none }

pub fn Kept.change_to(edit self, hall: Hall) {
  // Any change clears the best time, and an edit that changes nothing doesn't.
  claim @hall == hall
  claim @best_tenths == if hall == old @hall { old @best_tenths } else { none }

  if hall != @hall { self = Kept { hall } }
}

// Another browser tab may have changed the hall while `tried` was being played.
pub fn Kept.record_time(edit self, tried: Hall, tenths: Size) {
  claim identical(@hall, old @hall)
  claim if tried != @hall { @best_tenths == old @best_tenths }
  claim if tried == @hall { @best_tenths == min(tenths, old @best_tenths else tenths) }

  if tried != @hall or (@best_tenths is some(best) and best <= tenths) { return }
  @best_tenths = tenths
}

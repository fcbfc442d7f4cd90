import ../rules/vector { at }

// Every body here has a weight of 10.
fn under(part: Part, lift: F64) -> Touch { Touch { part, toward: at(0.0, 1.0), lift } }
fn aslant(part: Part, lift: F64) -> Touch { Touch { part, toward: at(0.8, 0.6), lift } }
fn beside(part: Part, lift: F64) -> Touch { Touch { part, toward: at(1.0, 0.0), lift } }
fn above(part: Part, lift: F64) -> Touch { Touch { part, toward: at(0.0, -1.0), lift } }

// The sofa's share of the first body's weight.
fn share(first: [Touch], second: [Touch] = [], third: [Touch] = []) -> F64 {
  var supports = Supports { weights: [10.0, 10.0, 10.0], touches: [first, second, third] }
  supports.share_on_sofa(:loose(0))
}

test "a weight is shared as its supports push, and a wall's side takes none of it" {
  expect share([aslant(:sofa, 3.0), aslant(:sofa, 3.0), aslant(:wall, 4.0)]) == 0.6
  expect share([aslant(:sofa, 4.0), aslant(:hand, 6.0)]) == 0.4
  expect share([aslant(:sofa, 5.0), beside(:wall, 5.0)]) == 1.0
  expect share([aslant(:sofa, 9.0), under(:wall, 1.0)]) == 0.0
}

test "a weight is followed through loose bodies, and never round a ring" {
  on_both = [aslant(:loose(1), 7.0), aslant(:loose(2), 3.0)]
  expect share(on_both, second: [under(:sofa, 17.0)], third: [under(:wall, 13.0)]) == 0.7
  expect share(on_both, second: [under(:wall, 17.0)], third: [under(:loose(1), 13.0)]) == 0.0
  expect share([under(:loose(1), 10.0)], second: [beside(:loose(0), 10.0)]) == 0.0
}

test "the sofa doesn't hold up a body by squeezing it, or by touching one that's jammed" {
  expect share([aslant(:sofa, 50.0), above(:sofa, -50.0), aslant(:wall, 10.0)]) == 0.0
  expect share([under(:sofa, 1.0), beside(:wall, 9.0)]) == 0.2
}

test "a body that's bouncing goes by what's under it, and not by what it brushes" {
  expect share([under(:sofa, 0.0)]) == 1.0 and share([]) == 0.0
  expect share([beside(:sofa, 1.0)]) == 0.0
  expect share([aslant(:sofa, 1.0), under(:loose(1), 0.0)], second: [under(:wall, 10.0)]) == 0.0
}

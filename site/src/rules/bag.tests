import ./vector { at }

fn square(side: F64) -> List<Vector> {
  [at(0.0, 0.0), at(side, 0.0), at(side, side), at(0.0, side)]
}

const right_side = Mouth { first_knot: 1, last_knot: 2 }

fn bag_of_two() -> Bag {
  Bag.sewn(square(8.0), [at(2.0, 2.0), at(6.0, 6.0)], right_side) else panic("both beads fit")
}

expect Bag.sewn(square(8.0), [at(9.0, 2.0)], right_side) is none
expect Bag.sewn(square(10.5), [at(2.0, 2.0)], right_side) is none

test "the cover stretches to its limit, and no further" {
  var bag = bag_of_two()
  beads = [at(2.0, 2.0), at(6.0, 6.0)]
  expect bag.move_to(square(10.0), beads)
  expect not bag.move_to(square(10.001), beads)
  expect not bag.move_to(square(F64.nan()), beads)
  expect bag.cover == square(10.0)
}

test "a zipped bag lets no bead out, whether the bead or the cover moves" {
  var bag = bag_of_two()
  expect not bag.move_to(square(8.0), [at(2.0, 2.0), at(9.0, 6.0)])
  expect not bag.move_to(square(5.0), [at(2.0, 2.0), at(6.0, 6.0)])
  expect bag == bag_of_two()
}

test "a spilled bead can go back in only while the zipper is open" {
  var bag = bag_of_two()
  (spilled, returned) = ([at(2.0, 2.0), at(9.0, 6.0)], [at(2.0, 2.0), at(7.0, 6.0)])
  bag.set_shut(false)
  expect bag.move_to(square(8.0), spilled)
  expect (bag.inside_count(), bag.spilled_count()) == (1, 1)

  bag.set_shut(true)
  expect not bag.move_to(square(8.0), returned)

  bag.set_shut(false)
  expect bag.move_to(square(8.0), returned)
  expect (bag.inside_count(), bag.spilled_count()) == (2, 0)
}

test "the cover can't be twisted, even with every bead still inside it" {
  var bag = bag_of_two()
  twisted = [at(0.0, 0.0), at(7.0, 7.0), at(7.0, 0.0), at(0.0, 7.0)]
  beads = [at(1.0, 3.0), at(6.0, 3.0)]
  expect beads.all(bead => encloses(twisted, bead)) and not is_overstretched(twisted)
  expect not bag.move_to(twisted, beads) and Bag.sewn(twisted, beads, right_side) is none
}

test "an open bag lets a bead through its mouth, and through none of its other sides" {
  var bag = bag_of_two()
  bag.set_shut(false)
  outside = each(at(9.0, 6.0), at(6.0, 9.0), at(6.0, -1.0), at(-1.0, 6.0), at(9.0, 9.5))
  expect bag.move_to(square(8.0), [at(2.0, 2.0), outside]) == (outside == at(9.0, 6.0))
}

test "a spilled bead can't get back in through the cloth" {
  var bag = bag_of_two()
  bag.set_shut(false)
  expect bag.move_to(square(8.0), [at(2.0, 2.0), at(9.0, 6.0)])
  expect bag.move_to(square(8.0), [at(2.0, 2.0), at(6.0, 12.0)])
  expect not bag.move_to(square(8.0), [at(2.0, 2.0), at(6.0, 7.0)])
}

test "an open bag that's pulled away leaves a bead behind only through its mouth" {
  var bag = bag_of_two()
  bag.set_shut(false)
  shift = each(at(-3.0, 0.0), at(3.0, 0.0), at(0.0, -3.0), at(0.0, 3.0))
  cover = square(8.0).map(knot => knot + shift)
  expect bag.move_to(cover, [at(2.0, 2.0), at(6.0, 6.0)]) == (shift == at(-3.0, 0.0))
}

test "the bag says where each kind of trouble is" {
  bag = bag_of_two()
  beads = [at(2.0, 2.0), at(6.0, 6.0)]
  expect bag.trouble_spots(square(9.0), beads) == []
  expect bag.trouble_spots(square(8.0), [at(2.0, 2.0), at(9.0, 6.0)]) == [at(6.0, 6.0)]

  stretched = [at(0.0, 0.0), at(8.0, 0.0), at(8.0, 10.5), at(0.0, 8.0)]
  expect bag.trouble_spots(stretched, beads) == [at(8.0, 0.0)]

  twisted = [at(0.0, 0.0), at(7.0, 7.0), at(7.0, 0.0), at(0.0, 7.0)]
  expect bag.trouble_spots(twisted, [at(1.0, 3.0), at(6.0, 3.0)]) == [at(8.0, 8.0)]
}

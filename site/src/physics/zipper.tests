test "the knots that let beads by are just those within the mouth" {
  var zip = Zipper(each(16, 57, 200))
  expect 200.all_below(knot => zip.solidity(knot) == 1.0)

  zip.open()
  mouth = zip.mouth()
  for knot in 0..200 {
    expect zip.solidity(knot) == if mouth.first_knot < knot < mouth.last_knot { 0.0 } else { 1.0 }
  }
}

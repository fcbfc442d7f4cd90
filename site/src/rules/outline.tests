import ./vector { at }

// This is a letter U, whose notch runs from x = 2 to 4, and down to y = 4.
const letter_u: List<Vector> = [
  at(0.0, 0.0), at(2.0, 0.0), at(2.0, 4.0), at(4.0, 4.0), at(4.0, 0.0), at(6.0, 0.0), at(6.0, 6.0),
  at(0.0, 6.0),
]

test "a letter U encloses its arms and its base, but not its notch" {
  for column in -1..=6 {
    for row in -1..=6 {
      is_in_square = 0 <= column < 6 and 0 <= row < 6
      is_in_notch = 2 <= column < 4 and row < 4
      point = at(F64(column) + 0.5, F64(row) + 0.5)
      expect encloses(letter_u, point) == (is_in_square and not is_in_notch)
    }
  }
}

test "a diamond encloses just the points near its middle, even those level with a corner" {
  diamond = [at(0.0, -4.5), at(4.5, 0.0), at(0.0, 4.5), at(-4.5, 0.0)]
  for x in -6..=6 {
    for y in -6..=6 {
      expect encloses(diamond, at(F64(x), F64(y))) == (x.abs() + y.abs() <= 4)
    }
  }
}

expect not encloses([], at(0.0, 0.0))
expect not encloses(letter_u, at(F64.nan(), 1.0))
expect edge_length([at(0.0, 0.0), at(3.0, 0.0), at(3.0, 4.0)], 2) == 5.0

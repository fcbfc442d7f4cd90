import random
import ../referee
import ./vector { at }

// This is a letter U, whose notch runs from x = 2 to 4, and down to y = 4.
const letter_u: List<Vector> = [
  at(0.0, 0.0), at(2.0, 0.0), at(2.0, 4.0), at(4.0, 4.0), at(4.0, 0.0), at(6.0, 0.0), at(6.0, 6.0),
  at(0.0, 6.0),
]

test "a letter U encloses its arms and its base, but not its notch" {
  for column in -1..=6 {
    for row in -1..=6 {
      is_in_square = 0 <= column < 6 and 0 <= row < 6
      is_in_notch = 2 <= column < 4 and row < 4
      point = at(F64(column) + 0.5, F64(row) + 0.5)
      expect encloses(letter_u, point) == (is_in_square and not is_in_notch)
    }
  }
}

test "a diamond encloses just the points near its middle, even those level with a corner" {
  diamond = [at(0.0, -4.5), at(4.5, 0.0), at(0.0, 4.5), at(-4.5, 0.0)]
  for x in -6..=6 {
    for y in -6..=6 {
      expect encloses(diamond, at(F64(x), F64(y))) == (x.abs() + y.abs() <= 4)
    }
  }
}

expect not encloses([], at(0.0, 0.0))
expect not encloses(letter_u, at(F64.nan(), 1.0))
expect edge_length([at(0.0, 0.0), at(3.0, 0.0), at(3.0, 4.0)], 2) == 5.0

test "a loop crosses itself if it has a kink or a twist, wherever its first point is" {
  kinked = [at(0.0, 0.0), at(8.0, 0.0), at(5.0, -1.0), at(5.0, 9.0), at(0.0, 9.0)]
  twisted = [at(0.0, 0.0), at(4.0, 4.0), at(4.0, 0.0), at(0.0, 4.0)]
  start = each(0..4)
  expect crosses_itself(kinked[start..] + kinked[..start])
  expect crosses_itself(twisted[start..] + twisted[..start])
  expect not crosses_itself(letter_u[start..] + letter_u[..start])
}

test "a loop that passes through itself exactly at a corner crosses itself" {
  eight = [at(0.0, 0.0), at(2.0, 2.0), at(4.0, 4.0), at(4.0, 0.0), at(0.0, 4.0)]
  expect crosses_itself(eight) and crosses_itself(eight.reversed())
}

test "a long straight side doesn't cross itself, at any slope" {
  slope = F64(each(0..50)) * 0.137
  side = List.filled_by(100, i => at(slope.cos(), slope.sin()) * (F64(i) * 4.1))
  expect not crosses_itself(side + [at(-slope.sin(), slope.cos()) * 50.0])
}

test "a second method agrees about which loops cross themselves, and what they enclose" (
  seed: u32,
) {
  var rng = random.new(seed)
  points = List.filled_by(4 + rng.below(4), _ => at(rng.float(), rng.float()) * 10.0)
  (point, outline) = (points[0], points[1..])
  expect crosses_itself(outline) == referee.crosses_itself(outline)
  if not crosses_itself(outline) {
    expect encloses(outline, point) == referee.is_wound_around(outline, point)
  }
}

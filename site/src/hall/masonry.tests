import random
import ../rules/vector { Vector, at }
import ./plan { block }

fn is_in(walls: [Wall], point: Vector) -> Bool { walls.any(it => it.distance_to(point) <= 0.0) }

fn distance_from(blocks: [Block], point: Vector) -> F64 {
  blocks.map(it => it.area().nearest_to(point).distance_to(point)).min() else 1e9
}

test "a lone wall keeps its rectangle, and one at the edge runs on into the house" {
  expect joined([]).is_empty()
  expect joined([block(900, 390, 1050, 450)]).map(it => it.area)
    == [area(900.0, 390.0, 1050.0, 450.0)]
  expect joined([block(630, 0, 690, 690)]).map(it => it.area) == [area(630.0, -30.0, 690.0, 690.0)]
  expect joined([block(1470, 750, 1500, 780)]).map(it => it.area)
    == [area(1470.0, 750.0, 1530.0, 810.0)]
}

test "walls that make one rectangle are one wall, however they were drawn" {
  whole = joined([block(300, 300, 420, 360)])
  expect joined([block(300, 300, 360, 360), block(360, 300, 420, 360)]) == whole
  expect joined([block(300, 330, 420, 360), block(300, 300, 420, 330)]) == whole
  expect joined([block(300, 300, 390, 360), block(330, 300, 420, 360)]) == whole
  expect joined(List.filled(20, block(300, 300, 420, 360))) == whole
}

// Twenty small walls, crowded so that they meet in every way.
fn crowded(seed: u32) -> List<Block> {
  var rng = random.new(seed)
  List.filled_by(20, _ => {
    (left, top) = (300 + 30 * rng.below(10), 300 + 30 * rng.below(10))
    block(left, top, left + 30 + 30 * rng.below(3), top + 30 + 30 * rng.below(3))
  })
}

test "there's no seam between any two squares of wall that meet, even at a corner" (seed: u32) {
  blocks = crowded(seed)
  walls = joined(blocks)
  middles = List.filled_by(144, i => at(315.0 + 30.0 * F64(i % 12), 315.0 + 30.0 * F64(i / 12)))
  for middle in middles.filter(it => distance_from(blocks, it) == 0.0) {
    for way in [at(30.0, 0.0), at(0.0, 30.0), at(30.0, 30.0), at(-30.0, 30.0)] {
      if distance_from(blocks, middle + way) > 0.0 { continue }

      // Side by side they're joined over their whole width. At a corner there's a neck, which lies
      // all to one side if a third square makes an L of them.
      across = way.turned() / way.length()
      spans: List<(F64, F64)> = if way.x == 0.0 or way.y == 0.0 {
        [(-14.9, 14.9)]
      } else {
        [(-8.0, 8.0), (0.1, 16.0), (-16.0, -0.1)]
      }

      for tenth in 0..=10 {
        along = middle + way * (F64(tenth) / 10.0)
        expect spans.any(
          ((from, to)) => [from, (from + to) / 2.0, to].all(it => is_in(walls, along + across * it))
        )
      }
    }
  }
}

test "joining adds no wall but at corners that meet, and never stacks walls up" (seed: u32) {
  blocks = crowded(seed)
  walls = joined(blocks)
  var rng = random.new(seed)
  for _ in 0..300 {
    point = at(280.0 + rng.float() * 400.0, 280.0 + rng.float() * 400.0)
    if distance_from(blocks, point) == 0.0 { continue }
    if is_in(walls, point) {
      // A neck runs 16.4 along each wall from the corner that they share, and stands 8.5 proud.
      expect distance_from(blocks, point) <= 8.5
      expect blocks.count(it => distance_from([it], point) <= 16.4) >= 2
    } else {
      // A bead that's squashed hard against a wall is still pushed by only a few strips.
      expect walls.count(it => it.distance_to(point) < 3.0) <= 4
    }
  }
}

import random

pub fn block(left: Int, top: Int, right: Int, bottom: Int) -> Block {
  Block { left, top, right, bottom }
}

pub fn spot(x: Int, y: Int) -> Spot { Spot { x, y } }

// Left alone, a try of this is done as soon as it can be.
pub const all_rug: Hall = Plan { ..first_hall, rug: block(0, 0, 1500, 780) }

fn with_wall(wall: Block) -> Plan { Plan { ..first_hall, walls: first_hall.walls + [wall] } }
fn with_things(things: Things) -> Plan { Plan { ..first_hall, things } }

test "a wall may touch the box, and the box has to be in the room" {
  expect with_wall(block(510, 600, 540, 780)).fault() is none
  expect with_wall(block(480, 600, 540, 780)).fault() == :box_in_wall
  expect with_wall(block(240, 600, 270, 630)).fault() == :box_in_wall
  expect Plan { ..first_hall, sofa: spot(30, 510) }.fault() is none
  for corner in [spot(0, 510), spot(90, 540), spot(90, 0), spot(1080, 510)] {
    expect Plan { ..first_hall, sofa: corner }.fault() == :box_outside
  }
}

test "a hall has 20 walls at most, which may overlap" {
  expect Plan { ..first_hall, walls: List.filled(20, block(0, 0, 30, 30)) }.fault() is none
  expect Plan { ..first_hall, walls: List.filled(21, block(0, 0, 30, 30)) }.fault()
    == :too_many_walls
}

test "a thing's circle is in the room, and clear of the walls, the box and the other things" {
  expect with_things(Things { pumpkin: spot(900, 750) }).fault() == :thing_outside(:pumpkin)
  expect with_things(Things { pumpkin: spot(900, 720), bowling_ball: spot(960, 720) }).fault()
    == :thing_in_thing(:bowling_ball, :pumpkin)
  expect with_things(Things { pumpkin: spot(900, 720), bowling_ball: spot(990, 720) }).fault()
    is none
  expect with_things(Things { cat: spot(720, 720) }).fault() == :thing_in_wall(:cat)
  expect with_things(Things { kettlebell: spot(720, 720) }).fault() is none
  expect with_things(Things { cat: spot(300, 630) }).fault() == :thing_in_box(:cat)
}

test "the same walls in another order are the same hall, and other walls of the same shape aren't" {
  (left, right) = (block(900, 300, 930, 330), block(930, 300, 960, 330))
  hall = Plan { ..first_hall, walls: [left, right, left] }
  expect hall.is_same_as(Plan { ..hall, walls: [right, left, left] })
  others: List<List<Block>> = [[left, right], [left, right, right], [block(900, 300, 960, 330)]]
  for walls in others {
    expect not hall.is_same_as(Plan { ..hall, walls })
      and not Plan { ..hall, walls }.is_same_as(hall)
  }
}

test "a hall is read back from JSON, and one that breaks a rule isn't" {
  text = json.encode(with_things(Things { cat: spot(900, 720) }))
  expect json.try_decode<Hall>(text) == with_things(Things { cat: spot(900, 720) })
  for wrong in ["45", "3000000", "-30", "300"] {
    expect json.try_decode<Hall>(text.replace("900", wrong)) is none
  }

  expect json.try_decode<Hall>(text.replace("630", "690")) is none
}

// A hall with the box and most of the things somewhere, and up to 20 walls, many of which meet.
pub fn some_hall(seed: u32) -> Hall {
  var rng = random.new(seed)
  var hall: Hall = Plan {
    ..first_hall,
    walls: [],
    rug: some_block(edit rng, rng.below(50), rng.below(26)),
    sofa: spot(30 + 30 * rng.below(35), 30 + 30 * rng.below(17)),
    must_be_locked: rng.chance(0.5),
  }

  for thing in Thing.all[..] + Thing.all {
    var plan: Plan = copy hall
    plan.things.put(thing, spot(30 * rng.below(51), 30 * rng.below(27)))
    hall = Hall.of(plan) else continue
  }

  for _ in 0..rng.below(60) {
    wall = if hall.walls.last() is some(last) and rng.chance(0.6) {
      some_block(edit rng, last.right / 30 - rng.below(3), last.bottom / 30 - rng.below(3))
    } else {
      some_block(edit rng, rng.below(50), rng.below(26))
    }

    hall = Hall.of(Plan { ..hall, walls: hall.walls + [wall] }) else continue
  }

  hall
}

fn some_block(edit rng: random.Rng, column: Int, row: Int) -> Block {
  (left, top) = (30 * column.clamp(0, 49), 30 * row.clamp(0, 25))
  sizes = [30, 30, 30, 60, 120, 300]
  block(left, top, min(left + sizes[rng.below(6)], 1500), min(top + sizes[rng.below(6)], 780))
}

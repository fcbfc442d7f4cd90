import ./plan { block, first_hall, some_hall, spot }

const first_link = "hall=adryaYAZZZZZZZZbvaxx"

test "links that have been sent go on meaning the same halls" {
  expect link_to(first_hall) == first_link and hall_in(first_link) == first_hall

  things = Things {
    bowling_ball: spot(990, 720),
    pumpkin: spot(900, 720),
    kettlebell: spot(720, 720),
    cat: spot(90, 90),
  }

  expect hall_in("hall=bdryaYAHyEyyyddcvaxxaacb") == Plan {
    ..first_hall,
    walls: [block(630, 0, 690, 690), block(0, 0, 60, 30)],
    things,
    must_be_locked: true,
  }
}

test "a link gives back its hall, and no part of it is a hall" (seed: u32) {
  hall = some_hall(seed)
  link = link_to(hall)
  expect hall_in(link) == hall and hall_in("{link}a") is none
  for kept in 0..link.size { expect hall_in(link[..kept]) is none }
}

test "a link that's unreadable or against the rules isn't a hall" {
  head = "hall=adryaYAZZZZZZZZ"
  expect hall_in("{head}u{"vaxx".repeat(20)}")?.walls.size == 20
  for wrong in [
    "{head}v{"vaxx".repeat(21)}",  // 21 walls
    "{head}bjaxx",                 // a wall across the box
    "{head}bvavx",                 // a wall with no width
    "{head}bxavx",                 // a wall that's back to front
    "{head}bvaxB",                 // a wall that ends below the grid
    "{head}bvaZx",                 // a wall that ends beyond it
    "{head}bva45",
    "{head}bvaé",
    "hall=cdryaYAZZZZZZZZbvaxx",  // a switch that's neither on nor off
    "hall=adryaYAZZZZZZEZbvaxx",  // half a cat
    "hall=adryaYAZZZZZZyybvaxx",  // a cat in the wall
    "hull=adryaYAZZZZZZZZbvaxx",
  ] {
    expect hall_in(wrong) is none
  }
}

test "a link with any one byte changed is no hall, or else just the hall that it now spells" (
  seed: u32,
  at: u8,
  byte: u8,
) {
  var code = link_to(some_hall(seed)).into_bytes()
  code[Int(at) % code.size] = byte
  if hall_in(code) is some(hall) { expect link_to(hall).bytes == code }
}

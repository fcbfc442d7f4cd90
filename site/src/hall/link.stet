// A hall as it's written after the # of a link. After the mark, each letter stands for a number:
//
//   the switch, the box's corner, the rug, the four things, the count of walls, and then the walls.
//
// A place is counted in steps of the grid, so a link can't say one that's off it. Each thing has
// its own two letters, so it can't say two cats. The count shows up a link that has been cut short.
import ./grid { Across, Block, Down, Spot, pitch }
import ./plan { Hall, Plan, Things }

// Links that have been sent have to go on working, so a new layout needs a new mark.
const mark = "hall="

// How many letters a spot and a block take, and where each part starts. `spells` says the same in
// plain numbers, as a check on these.
const spot_size = 2
const block_size = 2 * spot_size
const switch_at = mark.size
const sofa_at = switch_at + 1
const rug_at = sofa_at + spot_size
const bowling_ball_at = rug_at + block_size
const pumpkin_at = bowling_ball_at + spot_size
const kettlebell_at = pumpkin_at + spot_size
const cat_at = kettlebell_at + spot_size
const count_at = cat_at + spot_size
const walls_at = count_at + 1

type Number = Int where 0 <= it <= 51

// Both letters of a thing that hasn't been placed stand for this, which is past the grid.
const absent = 51

fn letter(number: Number) -> u8 {
  u8(if number < 26 { Int('a') + number } else { Int('A') + number - 26 })
}

fn read_number(code: [u8], at: Size) -> Int? {
  match try code.get(at) {
    'a'..='z' => Int(code[at]) - Int('a')
    'A'..='Z' => Int(code[at]) - Int('A') + 26
    else => none
  }
}

pub fn link_to(hall: Hall) -> Text {
  claim spells(result.bytes, hall)

  var code: Text = mark
  code.push(letter(if hall.must_be_locked { 1 } else { 0 }))
  add_spot(edit code, hall.sofa)
  add_block(edit code, hall.rug)
  add_spot(edit code, hall.things.bowling_ball)
  add_spot(edit code, hall.things.pumpkin)
  add_spot(edit code, hall.things.kettlebell)
  add_spot(edit code, hall.things.cat)
  code.push(letter(hall.walls.size))
  for done, wall in hall.walls {
    invariant every i in 0..done { says_block(code.bytes, 21 + 4 * i, hall.walls[i]) }

    add_block(edit code, wall)
  }

  code
}

fn add_spot(edit code: Text, spot: Spot?) {
  code.push(letter(if spot is some(it) { it.x / pitch } else { absent }))
  code.push(letter(if spot is some(it) { it.y / pitch } else { absent }))
}

fn add_block(edit code: Text, block: Block) {
  add_spot(edit code, Spot { x: block.left, y: block.top })
  add_spot(edit code, Spot { x: block.right, y: block.bottom })
}

// Gives none for anything but the whole link to a hall that keeps the rules.
pub fn hall_in(code: [u8]) -> Hall? {
  claim if result is some(hall) { spells(code, hall) }
  claim every hall: Hall {
    if spells(code, hall) { result == hall }
  }

  (switch, count) = (try read_number(code, switch_at), try read_number(code, count_at))
  if not code.starts_with(mark) or switch > 1 or code.size != walls_at + block_size * count {
    return none
  }

  var walls = List<Block>()
  for i in 0..count { walls.push(try read_block(code, walls_at + block_size * i)) }
  things_at = [bowling_ball_at, pumpkin_at, kettlebell_at, cat_at]
  if not things_at.all(at => is_absent(code, at) or read_spot(code, at) is not none) { return none }

  Hall.of(Plan {
    walls,
    rug: try read_block(code, rug_at),
    sofa: try read_spot(code, sofa_at),
    things: Things {
      bowling_ball: read_spot(code, bowling_ball_at),
      pumpkin: read_spot(code, pumpkin_at),
      kettlebell: read_spot(code, kettlebell_at),
      cat: read_spot(code, cat_at),
    },
    must_be_locked: switch == 1,
  })
}

fn is_absent(code: [u8], at: Size) -> Bool {
  read_number(code, at) == absent and read_number(code, at + 1) == absent
}

fn read_spot(code: [u8], at: Size) -> Spot? {
  (x, y) = (try read_number(code, at), try read_number(code, at + 1))
  Spot { x: try Across.of(x * pitch), y: try Down.of(y * pitch) }
}

fn read_block(code: [u8], at: Size) -> Block? {
  (from, to) = (try read_spot(code, at), try read_spot(code, at + spot_size))
  if from.x >= to.x or from.y >= to.y { return none }
  Block { left: from.x, top: from.y, right: to.x, bottom: to.y }
}

// The layout, letter by letter.
spec fn spells(code: [u8], plan: Plan) -> Bool {
  code.size == 21 + 4 * plan.walls.size
    and code.starts_with("hall=")
    and says(code, 5, if plan.must_be_locked { 1 } else { 0 })
    and says_spot(code, 6, plan.sofa)
    and says_block(code, 8, plan.rug)
    and says_spot(code, 12, plan.things.bowling_ball)
    and says_spot(code, 14, plan.things.pumpkin)
    and says_spot(code, 16, plan.things.kettlebell)
    and says_spot(code, 18, plan.things.cat)
    and says(code, 20, plan.walls.size)
    and every i, wall in plan.walls { says_block(code, 21 + 4 * i, wall) }
}

spec fn says(code: [u8], at: Int, number: Int) -> Bool {
  0 <= at < code.size
    and 0 <= number <= 51
    and Int(code[at]) == if number < 26 { 97 + number } else { 39 + number }
}

spec fn says_spot(code: [u8], at: Int, spot: Spot?) -> Bool {
  it = spot else return says(code, at, 51) and says(code, at + 1, 51)
  says(code, at, it.x / 30) and says(code, at + 1, it.y / 30)
}

spec fn says_block(code: [u8], at: Int, it: Block) -> Bool {
  says(code, at, it.left / 30)
    and says(code, at + 1, it.top / 30)
    and says(code, at + 2, it.right / 30)
    and says(code, at + 3, it.bottom / 30)
}

pub proof fn gives_exactly_the_hall_that_was_copied(hall: Hall) {
  claim hall_in(link_to(hall).bytes) == hall
}

pub proof fn is_no_hall_once_cut_short(hall: Hall, kept: Size) {
  require kept < link_to(hall).size

  claim hall_in(link_to(hall).bytes[..kept]) is none
}

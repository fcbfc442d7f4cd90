import ../hall/plan { Plan, Things, block, first_hall, some_hall, spot }
import ../physics/sewing { knot_radius }
import ../physics/things { Thing }
import ./rooms { whole_room }

fn words(hall: Hall) -> List<Text> { Assignment.hall(hall).checklist().map(it => it.words) }

test "a hall's checklist has the lock, the rug, and then its things in Cargo's order" {
  expect words(first_hall)
    == ["All of the sofa on the rug", "At least 450 beads inside", "Hands off"]

  things = Things {
    pumpkin: spot(900, 720),
    bowling_ball: spot(990, 720),
    kettlebell: spot(720, 720),
  }

  expect words(Plan { ..first_hall, things, must_be_locked: true }) == [
    "Locked rigid", "All of the sofa on the rug", "Bowling ball", "Pumpkin", "Kettlebell",
    "At least 450 beads inside", "Hands off",
  ]
}

test "in any hall, the sofa starts in the middle of its box, and all is clear of the joined walls" (
  seed: u32,
) {
  hall = some_hall(seed)
  room = Assignment.hall(hall).room().move_in()
  (box, cover) = (box_at(hall.sofa).area(), room.bag.cover)
  expect ((cover[0] + cover[cover.size / 2]) / 2.0).distance_to(box.middle()) < 0.001
  for knot in cover {
    expect box.grown_by(-knot_radius).has(knot)
    expect room.walls.all(wall => wall.distance_to(knot) >= knot_radius)
  }

  expect room.placed().size == Thing.all.count(thing => hall.things.spot_of(thing) is not none)
  for it in room.placed() {
    expect hall.things.spot_of(it.thing)?.point() == it.position
    expect whole_room.grown_by(-it.thing.radius()).has(it.position)
    expect room.walls.all(wall => wall.distance_to(it.position) >= it.thing.radius())
  }
}

// The jobs of moving day, each with its room and its checklist.
import ../physics/shapes { Area, area }
import ../physics/things { Thing }
import ./checks { Check }
import ./rooms { Room, carton, floor_y, whole_room }

pub table Job | label: Str  | title: Str             | room: Room {
  doorway     | "Doorway"   | "Through the doorway"  | rooms.front_room
  corner      | "Corner"    | "Round the corner"     | rooms.back_hall
  cargo       | "Cargo"     | "Pile it on"           | rooms.loading_bay
  on_end      | "On end"    | "Stand it on end"      | rooms.tall_hall
  arch        | "Arch"      | "Mind the mouse"       | rooms.nursery
  bridge      | "Bridge"    | "A bridge for the cat" | rooms.stairwell
  pour        | "Pour"      | "Lend some beads"      | rooms.porch
  free_play   | "Free play" | "Home at last"         | rooms.living_room
}

pub table Job.advice(self) -> Str {
  :doorway   => "It will never fit, so pour it through. Drag one end under the door frame, then go back for the rest."
  :corner    => "Work it along the back hall and down. Where the beads wedge, let go and shove them from behind."
  :cargo     => "Everything has to ride on the sofa. Drop each thing from a height, and it digs its own seat."
  :on_end    => "Pour the sofa into the pit and pump out the air. It comes out in the shape of the hole."
  :arch      => "Drape the sofa over the rainbow and pump. Then carry it by its middle to the mouse's door."
  :bridge    => "A stiff sofa spans the stairwell, but a cat rolls off. Punch her a hollow before you pump."
  :pour      => "The neighbors need beads. Hang the zipper over their box, open it, and close it in time."
  :free_play => "Nothing left to carry. Sculpt it, lock it, drop things on it, or spill some beads and scoop them back."
}

pub const living_room_rug = area(720.0, whole_room.top, whole_room.right, floor_y)
pub const downstairs_rug = area(whole_room.left, 410.0, 760.0, floor_y)
const landing_mat = area(900.0, whole_room.top, 1420.0, rooms.landing_y)
pub const height_mark = rooms.landing_y - 310.0
pub const mouse_door = area(1125.0, floor_y - 54.0, 1185.0, floor_y)
pub const over_stairwell = area(670.0, whole_room.top, 930.0, rooms.landing_y)

pub const fewest_lent = 200
pub const most_lent = 260

pub data Item { words: Text, check: Check }

fn item(words: Str, check: Check) -> Item { Item { words, check } }

// A few beads may be lost on the way, but an empty cover isn't a sofa.
pub const stuffed = item("At least 450 beads inside", :holds_at_least(450))
pub const locked = item("Locked rigid", :is_locked)
pub const let_go = item("Hands off", :is_let_go)

pub fn on_rug(rug: Area) -> Item { item("All of the sofa on the rug", :is_within(rug)) }
pub fn riding(thing: Thing) -> Item { item(thing.label, :carries(thing, whole_room)) }

pub fn Job.checklist(self) -> List<Item> {
  match self {
    :doorway => [on_rug(living_room_rug), stuffed, let_go]
    :corner => [on_rug(downstairs_rug), stuffed, let_go]
    :cargo => [
      riding(:bowling_ball),
      riding(:pumpkin),
      riding(:kettlebell),
      riding(:cat),
      stuffed,
      let_go,
    ]
    :on_end => [
      locked,
      on_rug(landing_mat),
      item("Taller than the line", :reaches_above(height_mark)),
      stuffed,
      let_go,
    ]
    :arch => [locked, item("Arched over the mouse's door", :spans(mouse_door)), stuffed, let_go]
    :bridge => [
      locked,
      item("The cat on it, over the stairwell", :carries(:cat, over_stairwell)),
      stuffed,
      let_go,
    ]
    :pour => [
      item(
        "{fewest_lent} to {most_lent} beads in the box",
        :has_spilled_into(carton, fewest_lent, most_lent),
      ),
      item("At least 200 beads inside", :holds_at_least(200)),
      item("Zipped up", :is_zipper_shut),
    ]
    :free_play => []
  }
}

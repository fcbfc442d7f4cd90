// What can be attempted: one of moving day's jobs, or a hall that someone has built.
import ../hall/masonry
import ../hall/plan { Hall, box_at }
import ../physics/things { Placed }
import ./jobs { Item, Job, let_go, locked, on_rug, riding, stuffed }
import ./rooms { Fixture, Room }

pub type Assignment = job(Job) | hall(Hall)

pub fn Assignment.room(self) -> Room {
  match self {
    :job(job) => job.room
    :hall(hall) => Room {
      fixtures: masonry.joined(hall.walls).map(wall => Fixture { wall, material: :plaster }),
      sofa_at: box_at(hall.sofa).area().middle(),
      contents: hall.things.placed()
        .map(((thing, middle)) => Placed { thing, position: middle.point() }),
    }
  }
}

pub fn Assignment.checklist(self) -> List<Item> {
  match self {
    :job(job) => job.checklist()
    :hall(hall) => {
      var items: List<Item> = if hall.must_be_locked { [locked] } else { [] }
      items.push(on_rug(hall.rug.area()))
      for (thing, _) in hall.things.placed() { items.push(riding(thing)) }
      items + [stuffed, let_go]
    }
  }
}

// What the picture, the sound and the checklist read from a room. Nothing here changes it.
part of world

pub fn World.palm(self) -> Body? { @bodies[(try @closed_hand).palm] }

pub fn World.placed(self) -> List<Placed> {
  List.filled_by(@contents.size, i => {
    it = @bodies[@first_thing() + i]
    Placed { thing: @contents[i], position: it.position, angle: it.angle }
  })
}

// How much of a thing's weight the sofa bears, from 0 to 1. The things are numbered as in `placed`.
pub fn World.share_on_sofa(self, thing: Int) -> F64 {
  parts = List.filled_by(@bodies.size, body => @part_of(body))
  var supports = Supports(parts, @bodies, @walls, @neighbors.contacts)
  supports.share_on_sofa(parts[@first_thing() + thing])
}

fn World.part_of(self, body: Int) -> Part {
  bead = @bag.beads.get(body - @knot_count())
  if body < @knot_count() or bead?.is_inside == true { return :sofa }
  is_hand = @closed_hand is some(held) and (body == held.palm or held.holds(body))
  if is_hand { :hand } else { :loose(body) }
}

pub fn World.presses(self) -> List<Press> {
  @neighbors.contacts.filter_map(it => {
    :body(other) = it.partner else return none
    if it.grip.push == 0.0 or other < @knot_count() or it.body >= @first_thing() { return none }
    Press {
      first: u16(it.body - @knot_count()),
      second: u16(other - @knot_count()),
      push: it.grip.push,
    }
  })
}

pub fn World.rustle(self) -> F64 { rustle_of(@beads(), @presses(), @trail) }

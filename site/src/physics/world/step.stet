// One step of the physics, and the claims that nothing but pressing makes the bag stiff.
part of world

fn World.step(edit self) {
  proved require @contacts_need_touch()

  claim @contacts_need_touch()
  claim @bodies.size == (old @bodies).size
  claim identical(@bag, old @bag) and identical(@zip, old @zip)

  // A bead that nothing has a hold on moves just as it would if it were alone.
  claim every i in @knot_count()..@bodies.size {
    identical(@bodies[i], (old @bodies)[i].stepped()) or @has_hold_on(i)
  }

  if @neighbors.is_stale(@bodies) { @find_contacts() }
  @gather_forces()
  for edit it in @bodies { it.step() }
}

// Every force but gravity and the air's drag comes from here.
fn World.gather_forces(edit self) {
  proved require @contacts_need_touch()

  claim @contacts_need_touch()
  claim identical(@bag, old @bag) and identical(@zip, old @zip)
  claim are_only_pushed(old @bodies, @bodies)
  claim every it in @neighbors.contacts { it.is_lawful(old @bodies, @walls) }

  // Pumped or not, a bead feels nothing unless something is pressing on it or the hand has it.
  claim every i in @knot_count()..@bodies.size {
    identical(@bodies[i], (old @bodies)[i]) or @has_hold_on(i)
  }

  press_together(edit @neighbors.contacts, edit @bodies, @walls)
  knot_count = @knot_count()
  cover.pull_links(edit @bodies[..knot_count])
  cover.part_folds(edit @bodies[..knot_count])
  @air.press_on(edit @bodies[..knot_count])
  if @closed_hand is some(held) { held.act(edit @bodies, @pointer) }
}

spec fn World.has_hold_on(self, body: Int) -> Bool {
  (@closed_hand is some(held) and (body == held.palm or held.holds(body)))
    or any it in @neighbors.contacts { it.joins(body) and it.grip.push > 0.0 }
}

spec fn World.contacts_need_touch(self) -> Bool {
  every it in @neighbors.contacts { it.needs_touch(@bodies, @walls) }
}

fn World.find_contacts(edit self) {
  claim @contacts_need_touch()

  @neighbors = @neighbors_after(@neighbors)
}

fn World.neighbors_after(self, known: Neighbors) -> Neighbors {
  claim every it in result.contacts { it.needs_touch(@bodies, @walls) }

  knot_count = @knot_count()
  known.refreshed(@bodies, @walls, (later, earlier) => {
    reach = @bodies[later].radius + @bodies[earlier].radius
    if later < knot_count { return cover.knot_reach(later, earlier, knot_count, reach) }
    if @bodies[later].kind == :bead { reach * @zip.solidity(earlier) } else { reach }
  })
}

fn beads_at(points: [Vector]) -> List<Bead> {
  points.map(position => Bead { position, is_inside: true })
}

test "the face of an arch is on the arch, and not in the air under it" {
  arch =
    List.filled_by(300, i => at((F64(i) * pi / 300.0).cos(), -(F64(i) * pi / 300.0).sin()) * 200.0)
  place = face_place(beads_at(arch)) else panic("it has enough beads")
  expect place.distance_to(at(0.0, -200.0)) < 15.0
}

expect face_place(beads_at([at(1.0, 1.0)])) is none

import ../rules/vector { at }
import ./plan { Things, block, first_hall, some_hall, spot }

fn dragged(hall: Hall, tool: Tool, from: (F64, F64), to: (F64, F64)) -> Outcome? {
  edit_for(hall, tool, at(from.0, from.1), at(to.0, to.1)).map(it => outcome_of(hall, it))
}

fn with_walls(walls: [Block]) -> Hall { Plan { ..first_hall, walls } }

const lintel = block(630, 0, 690, 690)

test "a wall or the rug is drawn between two snapped corners, and needs a width and a height" {
  expect dragged(first_hall, :wall, (914.0, 436.0), (1046.0, 404.0))
    == :made(with_walls([lintel, block(900, 390, 1050, 450)]))
  expect dragged(first_hall, :rug, (1600.0, 840.0), (-9.0, 14.0))
    == :made(Plan { ..first_hall, rug: block(0, 0, 1500, 780) })
  tool = each(Tool.wall, Tool.rug)
  expect dragged(first_hall, tool, (900.0, 200.0), (910.0, 350.0)) == :refused(:too_thin)
  expect dragged(first_hall, tool, (900.0, 200.0), (1000.0, 210.0)) == :refused(:too_thin)
}

test "a thing that's placed again is moved, and can be removed" {
  hall: Hall = Plan { ..first_hall, things: Things { cat: spot(900, 720) } }
  moved: Hall = Plan { ..first_hall, things: Things { cat: spot(930, 720) } }
  expect dragged(first_hall, :thing(:cat), (0.0, 0.0), (905.0, 715.0)) == :made(hall)
  expect dragged(hall, :thing(:cat), (930.0, 720.0), (930.0, 720.0)) == :made(moved)
  expect dragged(hall, :move, (870.0, 700.0), (900.0, 700.0)) == :made(moved)
  expect dragged(hall, :remove, (900.0, 700.0), (900.0, 700.0)) == :made(first_hall)
}

test "a piece moves as far as it's dragged, wherever it's held" {
  expect dragged(first_hall, :move, (314.0, 600.0), (246.0, 610.0))
    == :made(Plan { ..first_hall, sofa: spot(30, 510) })
  expect dragged(first_hall, :move, (300.0, 600.0), (210.0, 600.0))
    == :refused(:breaks(:box_outside))
  expect dragged(first_hall, :move, (1000.0, 600.0), (985.0, 600.0)) == :made(first_hall)
  expect dragged(first_hall, :move, (1000.0, 600.0), (984.0, 600.0))
    == :made(Plan { ..first_hall, rug: block(690, 0, 1470, 780) })
  expect dragged(first_hall, :move, (660.0, 300.0), (5000.0, -100.0))
    == :made(with_walls([block(1440, 0, 1500, 690)]))
  expect dragged(first_hall, :move, (300.0, 200.0), (400.0, 200.0)) is none
}

test "only walls and things are removed, and not if the pointer slides off" {
  expect dragged(first_hall, :remove, (660.0, 300.0), (660.0, 400.0)) == :made(with_walls([]))
  expect dragged(with_walls([lintel, lintel]), :remove, (660.0, 300.0), (660.0, 300.0))
    == :made(first_hall)
  expect dragged(first_hall, :remove, (660.0, 300.0), (900.0, 300.0)) is none
  expect dragged(first_hall, :remove, (300.0, 600.0), (300.0, 600.0)) == :refused(:is_needed)
  expect dragged(first_hall, :remove, (900.0, 600.0), (900.0, 600.0)) == :refused(:is_needed)
}

test "a small piece can be picked from under a large one, or from among its like" {
  pegs = List.filled_by(
    9,
    i => block(900 + 30 * (i % 3), 300 + 30 * (i / 3), 930 + 30 * (i % 3), 330 + 30 * (i / 3)),
  )
  all = pieces_of(with_walls(pegs + [block(810, 210, 1080, 480)]))
  for peg in pegs {
    expect piece_at(all, peg.area().middle()) == :wall(peg)
    expect piece_at(all, at(F64(peg.left), F64(peg.top))) == :wall(peg)
  }

  expect piece_at(all, at(1095.0, 300.0)) == :wall(block(810, 210, 1080, 480))
  mat = block(240, 720, 330, 780)
  expect piece_at(pieces_of(Plan { ..first_hall, rug: mat }), at(300.0, 750.0)) == :rug(mat)
}

test "in any hall, a click with Move changes nothing, and a drag keeps every piece and its size" (
  seed: u32,
  from: (u8, u8),
  to: (u8, u8),
) {
  hall = some_hall(seed)
  start = (F64(from.0) * 6.0, F64(from.1) * 3.0)
  end = (F64(to.0) * 9.0 - 400.0, F64(to.1) * 6.0 - 400.0)
  expect (dragged(hall, :move, start, start) else :made(hall)) == :made(hall)
  some(:made(moved)) = dragged(hall, :move, start, end) else return
  (before, after) = (pieces_of(hall), pieces_of(moved))
  expect after.size == before.size
  expect List.filled_by(before.size, i => before[i] != after[i]).count(it => it) <= 1
  for i, piece in before {
    expect piece.area().width() == after[i].area().width()
    expect piece.area().height() == after[i].area().height()
  }
}

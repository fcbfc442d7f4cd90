// Joins a hall's walls into one piece, for the physics and the picture alike.
//
// They can't be used as they were drawn. A wall's corners are round, so two that met would leave a
// groove for beads to be forced through. And each wall pushes by itself, so a stack of them would
// be too stiff for the steps to stay stable. So the shape that they make is cut into strips afresh.
// The strips' cores meet without overlapping, and only that shape's own corners are round.
import ../physics/shapes { Area, Wall, area }
import ./grid { Block, last_x, last_y, pitch }

const rounding = 12.0

// The grid's cells, and a ring of them around it, which carries a wall on into the house's own.
const columns = last_x / pitch + 2
const rows = last_y / pitch + 2

fn edge(cell: Int) -> F64 { F64((cell - 1) * pitch) }

fn is_solid(blocks: [Block], column: Int, row: Int) -> Bool {
  x = ((column - 1) * pitch).clamp(0, last_x - pitch)
  y = ((row - 1) * pitch).clamp(0, last_y - pitch)
  blocks.any(it => it.left <= x < it.right and it.top <= y < it.bottom)
}

pub fn joined(blocks: [Block]) -> List<Wall> {
  solid =
    List.filled_by(rows, row => List.filled_by(columns, column => is_solid(blocks, column, row)))
  (cores(solid) + necks(solid)).map(core => Wall { area: core.grown_by(rounding), rounding })
}

// Each row has a core along its middle, and another joins it to the next row where both are solid.
fn cores(solid: [List<Bool>]) -> List<Area> {
  var found = List<Area>()
  for row, cells in solid {
    (top, bottom) = (edge(row) + rounding, edge(row + 1) - rounding)
    add_runs(edit found, cells, top, bottom)
    below = solid.get(row + 1) else break
    add_runs(
      edit found,
      List.filled_by(columns, i => cells[i] and below[i]),
      bottom,
      edge(row + 1) + rounding,
    )
  }

  found
}

// A run that's right under a core of the same width only makes that one taller.
fn add_runs(edit found: List<Area>, cells: [Bool], top: F64, bottom: F64) {
  var start = 0
  for column in 0..=cells.size {
    if cells.get(column) == true { continue }
    if start < column {
      (left, right) = (edge(start) + rounding, edge(column) - rounding)
      match found.find_where(it => (it.left, it.right, it.bottom) == (left, right, top)) {
        some(above) => found[above].bottom = bottom
        none => found.push(area(left, top, right, bottom))
      }
    }

    start = column + 1
  }
}

// Where two walls meet only at their corners, a neck of three discs closes the gap that the
// rounding would leave.
fn necks(solid: [List<Bool>]) -> List<Area> {
  var found = List<Area>()
  for row in 1..rows {
    (above, below) = (solid[row - 1], solid[row])
    for i in 1..columns {
      if above[i - 1] != below[i] or above[i] != below[i - 1] or above[i] == below[i] { continue }
      for down in [-rounding / 2.0, 0.0, rounding / 2.0] {
        (x, y) = (edge(i) + if below[i] { down } else { -down }, edge(row) + down)
        found.push(area(x, y, x, y))
      }
    }
  }

  found
}

// Traces smooth outlines around a set of cells.
import browser
import ../rules/glacier { Cell, Glacier }
import ../rules/grid { CellId, Vector, cell_count, columns, rows, vector }
import ./brush { polygons }

pub const cell_pixels = F64(grid.cell_size / grid.grains_per_pixel)

// A cell's sides are numbered clockwise from the top. These are the steps out through each.
const across = [0, 1, 0, -1]
const down = [-1, 0, 1, 0]

// One side of a cell, with the inside behind it and the outside beyond.
data Edge { column: Int, row: Int, side: Int }

// The cells of one kind, as a path to fill or to stroke.
pub fn shape_of(glacier: Glacier, is_inside: fn(Cell) -> Bool) -> Path2D {
  polygons(outlines(glacier.cells.map(cell => is_inside(cell))))
}

// Returns a closed loop for each island and each hole. `inside` has an entry for every cell.
pub fn outlines(inside: [Bool]) -> List<List<Vector>> {
  var loops = List<List<Vector>>()
  var is_top_traced = List.filled(cell_count, false)

  // Every loop runs along the top of some cell, so those are the only places to start from.
  for id in 0..cell_count {
    if inside[id] and not is_top_traced[id] and (id < columns or not inside[id - columns]) {
      loops.push(smoothed(smoothed(walk(inside, id, edit is_top_traced))))
    }
  }

  loops
}

fn walk(inside: [Bool], from: CellId, edit is_top_traced: [Bool]) -> List<Vector> {
  start = Edge { column: from % columns, row: from / columns, side: 0 }
  var points = List<Vector>(), edge = start
  loop {
    if edge.side == 0 { is_top_traced[edge.row * columns + edge.column] = true }
    points.push(edge.middle())
    edge = edge.next(inside)
    if edge == start { return points }
  }
}

fn Edge.middle(self) -> Vector {
  vector(F64(2 * @column + 1 + across[@side]), F64(2 * @row + 1 + down[@side]))
    * (cell_pixels / 2.0)
}

// The outline turns right round this cell, goes straight on, or turns left round the next.
fn Edge.next(self, inside: [Bool]) -> Edge {
  forward = (@side + 1) % 4
  ahead = Edge { column: @column + across[forward], row: @row + down[forward], side: @side }
  if not ahead.is_on(inside) { return Edge { ..self, side: forward } }
  left = Edge {
    column: ahead.column + across[@side],
    row: ahead.row + down[@side],
    side: (@side + 3) % 4,
  }

  if left.is_on(inside) { left } else { ahead }
}

fn Edge.is_on(self, inside: [Bool]) -> Bool {
  0 <= @column < columns and 0 <= @row < rows and inside[@row * columns + @column]
}

fn smoothed(points: [Vector]) -> List<Vector> {
  size = points.size
  List.filled_by(size, i => {
    points[i].mix(points[(i + size - 1) % size].mix(points[(i + 1) % size], 0.5), 0.4)
  })
}

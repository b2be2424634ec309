// Finds the crumbs: pieces of ice that are small, and that no rock holds up.
import ./glacier { Glacier }
import ./grid { CellId }

const most_cells = 8

// The cells of each crumb that shares a side with one of `cleared`. None is listed twice.
pub fn next_to(cleared: [CellId], glacier: Glacier) -> List<CellId> {
  var found = List<CellId>()
  for id in cleared {
    for start in grid.cells_beside(id) {
      if not found.has(start) and crumb_at(start, glacier) is some(crumb) { found.extend(crumb) }
    }
  }

  found
}

// The piece of ice that a cell is part of, if that's a crumb.
fn crumb_at(start: CellId, glacier: Glacier) -> List<CellId>? {
  if glacier.cells[start].ice == 0 or glacier.cells[start].ground == :rock { return none }
  var piece: List<CellId> = [start], done = 0
  while done < piece.size {
    for id in grid.cells_beside(piece[done]) {
      if glacier.cells[id].ground == :rock { return none }
      if glacier.cells[id].ice == 0 or piece.has(id) { continue }
      if piece.size == most_cells { return none }
      piece.push(id)
    }

    done += 1
  }

  piece
}

// Finds the crumbs: pieces of ice that are small, and that no rock holds up.
import ./glacier { Cell, Glacier }
import ./grid { CellId, cell_count, share_a_side }

const most_cells = 8

// Whether `piece` is one whole piece of ice, of eight cells or fewer, with no rock beside it.
pub spec fn is_crumb(piece: [CellId], cells: [Cell]) -> Bool {
  cells.size == cell_count
    and 1 <= piece.size <= 8
    and is_joined(piece)
    and every id in piece { is_ice(cells[id]) and hangs_only_from(piece, id, cells) }
}

spec fn is_ice(cell: Cell) -> Bool { cell.ice > 0 and cell.ground != :rock }

// Whether each cell but the first shares a side with an earlier one.
spec fn is_joined(piece: [CellId]) -> Bool {
  every later in 1..piece.size {
    any earlier in 0..later { share_a_side(piece[earlier], piece[later]) }
  }
}

// Whether no rock shares a side with a cell, and all the ice that does is in `piece`.
spec fn hangs_only_from(piece: [CellId], id: CellId, cells: [Cell]) -> Bool {
  require cells.size == cell_count

  every other in 0..cell_count {
    if share_a_side(id, other) {
      cells[other].ground != :rock and (cells[other].ice == 0 or piece.has(other))
    }
  }
}

// The cells of each crumb that shares a side with one of `cleared`. None is listed twice.
pub fn next_to(cleared: [CellId], glacier: Glacier) -> List<CellId> {
  var found = List<CellId>()
  for id in cleared {
    for start in grid.cells_beside(id) {
      if not found.has(start) and crumb_at(start, glacier) is some(crumb) { found.extend(crumb) }
    }
  }

  found
}

// The piece of ice that a cell is part of, if that's a crumb.
fn crumb_at(start: CellId, glacier: Glacier) -> List<CellId>? {
  if glacier.cells[start].ice == 0 or glacier.cells[start].ground == :rock { return none }
  var piece: List<CellId> = [start], done = 0
  while done < piece.size {
    for id in grid.cells_beside(piece[done]) {
      if glacier.cells[id].ground == :rock { return none }
      if glacier.cells[id].ice == 0 or piece.has(id) { continue }
      if piece.size == most_cells { return none }
      piece.push(id)
    }

    done += 1
  }

  piece
}

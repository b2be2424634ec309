// Crumbs are pieces of ice that are small, and that no rock holds up. They melt when a lick cuts
// them loose.
import ./glacier { Cell, Glacier, capacity }
import ./grid { CellId, Point, cell_count, share_a_side }
import ./licking { cleared_by_lick, lick_radius, once_licked }

const most_cells = 8

// Melts the crumbs beside the cells that a lick has just cleared, and returns the cells that went.
pub fn shed(edit glacier: Glacier, cleared: [CellId], tip: Point) -> List<CellId> {
  claim glacier.units() == old glacier.units()
  claim glacier.is_as_open_as(old glacier)
  claim every id in 0..cell_count {
    if is_in_crumb_by(cleared, id, old glacier.cells) and can_crumble(id, old glacier, tip) {
      glacier.cells[id].ice == 0
    } else {
      glacier.cells[id] == (old glacier.cells)[id]
    }
  }

  falling = next_to(cleared, glacier).filter(id => can_crumble(id, glacier, tip))
  for done, id in falling {
    invariant every i in 0..done { glacier.cells[falling[i]].ice == 0 }
    invariant every other in 0..cell_count {
      falling.has(other) or glacier.cells[other] == (old glacier.cells)[other]
    }

    glacier.melt(id, capacity)
  }

  falling
}

// Refrozen ice is slow even in a crumb. A tick can take its last unit, but not if the lick has just
// taken another.
fn can_crumble(id: CellId, glacier: Glacier, tip: Point) -> Bool {
  cell = glacier.cells[id]
  not cell.has_refrozen or (cell.ice == 1 and not grid.center(id).is_within(lick_radius, tip))
}

// Whether each cell that has lost ice has its center within 32 pixels of the tip, or is in a crumb
// that the lick has cut loose.
pub spec fn has_shed_only_crumbs(tip: Point, after: Glacier, before: Glacier) -> Bool {
  every id in 0..cell_count {
    if after.cells[id].ice < before.cells[id].ice {
      grid.center(id).is_within(32 * grid.grains_per_pixel, tip) or is_cut_loose(id, tip, before)
    }
  }
}

// Whether a lick leaves a cell in a crumb that shares a side with a cell which it has cleared.
pub spec fn is_cut_loose(id: CellId, tip: Point, before: Glacier) -> Bool {
  is_in_crumb_by(cleared_by_lick(before, tip), id, once_licked(before, tip))
}

// Whether `piece` is one whole piece of ice, of eight cells or fewer, with no rock beside it.
spec fn is_crumb(piece: [CellId], cells: [Cell]) -> Bool {
  cells.size == cell_count
    and 1 <= piece.size <= 8
    and is_joined(piece)
    and every id in piece { is_ice(cells[id]) and hangs_only_from(piece, id, cells) }
}

spec fn is_ice(cell: Cell) -> Bool { cell.ice > 0 and cell.ground != :rock }

// Whether each cell but the first shares a side with an earlier one.
spec fn is_joined(piece: [CellId]) -> Bool {
  every later in 1..piece.size {
    any earlier in 0..later { share_a_side(piece[earlier], piece[later]) }
  }
}

// Whether no rock shares a side with a cell, and all the ice that does is in `piece`.
spec fn hangs_only_from(piece: [CellId], id: CellId, cells: [Cell]) -> Bool {
  require cells.size == cell_count

  every other in 0..cell_count {
    if share_a_side(id, other) { is_no_support(other, piece, cells) }
  }
}

spec fn is_no_support(id: CellId, piece: [CellId], cells: [Cell]) -> Bool {
  require cells.size == cell_count

  cells[id].ground != :rock and (cells[id].ice == 0 or piece.has(id))
}

// Whether a cell is in a crumb that shares a side with one of `cleared`.
spec fn is_in_crumb_by(cleared: [CellId], id: CellId, cells: [Cell]) -> Bool {
  any piece: List<CellId> {
    is_crumb(piece, cells) and piece.has(id) and touches(piece, cleared)
  }
}

spec fn touches(piece: [CellId], cleared: [CellId]) -> Bool {
  any own in piece {
    any other in cleared { share_a_side(other, own) }
  }
}

// The cells of each crumb that shares a side with one of `cleared`. None is listed twice.
fn next_to(cleared: [CellId], glacier: Glacier) -> List<CellId> {
  claim every id in result { is_in_crumb_by(cleared, id, glacier.cells) }
  claim every id in 0..cell_count {
    if is_in_crumb_by(cleared, id, glacier.cells) { result.has(id) }
  }

  starts = cleared.flat_map(id => grid.cells_beside(id))
  var found = List<CellId>()
  for done, start in starts {
    invariant every crumb: List<CellId> {
      if is_crumb(crumb, glacier.cells) and any i in 0..done { crumb.has(starts[i]) } {
        every id in crumb { found.has(id) }
      }
    }

    crumb = crumb_at(start, glacier) else continue
    prove touches(crumb, cleared)
    found.extend(crumb.filter(id => not found.has(id)))
  }

  found
}

// The piece of ice that a cell is part of, if that's a crumb.
fn crumb_at(start: CellId, glacier: Glacier) -> List<CellId>? {
  claim if result is some(piece) { is_crumb(piece, glacier.cells) and piece.has(start) }

  // It finds any crumb that there is, and all of it.
  claim every crumb: List<CellId> {
    if is_crumb(crumb, glacier.cells) and crumb.has(start) {
      result is some(piece) and every id in crumb { piece.has(id) }
    }
  }

  if glacier.cells[start].ice == 0 or glacier.cells[start].ground == :rock { return none }
  var piece: List<CellId> = [start], done = 0
  while done < piece.size {
    beside = grid.cells_beside(piece[done])
    for side, id in beside {
      invariant is_within_its_crumb(piece, start, glacier.cells)
      invariant is_searched_up_to(done, piece, glacier.cells) and piece[0] == start
      invariant done < piece.size and every other in beside { share_a_side(piece[done], other) }
      invariant every i in 0..side { is_no_support(beside[i], piece, glacier.cells) }

      if glacier.cells[id].ground == :rock { return none }
      if glacier.cells[id].ice == 0 or piece.has(id) { continue }
      piece.push(id)
      if piece.size > most_cells {
        prove every crumb: List<CellId> {
          not (is_crumb(crumb, glacier.cells) and crumb.has(start))
        } by {
          if is_crumb(crumb, glacier.cells) and crumb.has(start) {
            pigeonhole(piece, it => it, crumb)
          }
        }

        return none
      }
    }

    done += 1
  }

  prove every crumb: List<CellId> {
    if is_crumb(crumb, glacier.cells) and crumb.has(start) {
      every id in crumb { piece.has(id) }
    }
  } by {
    if is_crumb(crumb, glacier.cells) and crumb.has(start) {
      crumbs_that_overlap_are_one(crumb, piece, glacier.cells)
    }
  }

  piece
}

// Whether `piece` could be a crumb, as far as the cells before `end` show.
spec fn is_searched_up_to(end: Int, piece: [CellId], cells: [Cell]) -> Bool {
  cells.size == cell_count
    and 1 <= piece.size <= 8
    and 0 <= end <= piece.size
    and is_joined(piece)
    and (every id in piece { is_ice(cells[id]) })
    and every i in 0..end { hangs_only_from(piece, piece[i], cells) }
}

// Whether `piece` has no cell twice, and lies within the crumb at `start`, if there is one.
spec fn is_within_its_crumb(piece: [CellId], start: CellId, cells: [Cell]) -> Bool {
  piece.all_distinct(id => id) and every crumb: List<CellId> {
    if is_crumb(crumb, cells) and crumb.has(start) {
      every id in piece { crumb.has(id) }
    }
  }
}

proof fn crumbs_that_overlap_are_one(a: [CellId], b: [CellId], cells: [Cell]) {
  require is_crumb(a, cells) and is_crumb(b, cells)
  claim if any id in a { b.has(id) } {
    every id in a { b.has(id) }
  }

  goes_with_the_first(a, b, cells, a.size)
}

proof fn goes_with_the_first(a: [CellId], b: [CellId], cells: [Cell], end: Int) {
  require is_crumb(a, cells) and is_crumb(b, cells) and 1 <= end <= a.size
  claim every i in 0..end { b.has(a[i]) == b.has(a[0]) }

  if end > 1 { goes_with_the_first(a, b, cells, end - 1) }
}

// It doesn't matter how the cleared cells are listed.
pub proof fn order_is_no_matter(a: [CellId], b: [CellId], cells: [Cell]) {
  require every id in a { b.has(id) }
  require every id in b { a.has(id) }
  claim every id in 0..cell_count { is_in_crumb_by(a, id, cells) == is_in_crumb_by(b, id, cells) }
}

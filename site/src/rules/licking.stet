// What one tick of licking melts, and how fast.
import ./glacier { Cell, Glacier, Units, rime_units }
import ./grid { CellId, Point, cell_count }

// The tip melts the ice that's this near to it.
pub const lick_radius = 320

// How many units a lick melts in a tick. Refrozen ice can hold three times as many as rime. It has
// to be thinned to rime first, so it's slower.
fn melting_rate(cell: Cell) -> Units {
  if cell.ground == :rock { return 0 }
  if cell.is_old_salt() { return 6 }
  if cell.ice > rime_units { 2 } else { 1 }
}

// Melts the ice around the tip, and returns the cells that had some.
pub fn lick(edit glacier: Glacier, tip: Point) -> List<CellId> {
  claim glacier.units() == old glacier.units()
  claim glacier.is_as_open_as(old glacier)
  claim glacier.cells == once_licked(old glacier, tip)
  claim every id in 0..cell_count {
    result.has(id)
      == (grid.center(id).is_within(lick_radius, tip) and (old glacier.cells)[id].ice > 0)
  }

  claim is_refrozen_ice_slow(glacier, old glacier)
  claim every id in result {
    if (old glacier.cells)[id].ground == :plain {
      glacier.cells[id].ice < (old glacier.cells)[id].ice
    }
  }

  icy = grid.cells_within(lick_radius, tip).filter(id => glacier.cells[id].ice > 0)
  for done, id in icy {
    invariant every i in done..icy.size { glacier.cells[icy[i]] == (old glacier.cells)[icy[i]] }
    invariant every i in 0..done {
      glacier.cells[icy[i]] == once_licked(old glacier, tip)[icy[i]]
    }

    invariant every other in 0..cell_count {
      icy.has(other) or glacier.cells[other] == (old glacier.cells)[other]
    }

    glacier.melt(id, melting_rate(glacier.cells[id]))
  }

  prove every id in 0..cell_count { glacier.cells[id] == once_licked(old glacier, tip)[id] }
  icy
}

// The cells as a lick leaves them, before any crumb has gone.
pub spec fn once_licked(before: Glacier, tip: Point) -> List<Cell> {
  range_list(0, cell_count).map(id => {
    cell = before.cells[id]
    is_reached = grid.center(id).is_within(32 * grid.grains_per_pixel, tip)
    if is_reached { thawed(cell, melting_rate(cell)) } else { cell }
  })
}

fn thawed(cell: Cell, most: Units) -> Cell {
  amount = min(most, cell.ice)
  Cell { ..cell, ice: cell.ice - amount, water: cell.water + amount }
}

pub spec fn cleared_by_lick(before: Glacier, tip: Point) -> List<CellId> {
  range_list(0, cell_count)
    .filter(id => before.cells[id].ice > 0 and once_licked(before, tip)[id].ice == 0)
    .map(id => CellId(id))
}

// Whether no refrozen cell has lost more than one of its last 12 units. Plain old ice has just 12,
// and loses one to each lick.
pub spec fn is_refrozen_ice_slow(after: Glacier, before: Glacier) -> Bool {
  every id in 0..cell_count {
    if before.cells[id].has_refrozen {
      after.cells[id].ice >= min(before.cells[id].ice, rime_units) - 1
    }
  }
}

// How meltwater runs, and how it refreezes.
import ./glacier { Cell, Glacier, capacity, rime_units }
import ./grid { CellId, cell_count, columns, neighbor }
import ./licking { lick_radius }
import ./tongue { Tongue }

// Moves all the water on by one tick. Lower cells go first, to make room for those above.
pub fn flow(edit glacier: Glacier, tick: Size) {
  claim glacier.units() == old glacier.units()
  claim glacier.is_as_open_as(old glacier) and glacier.has_kept_ice_of(old glacier)

  // Water is only poured into a cell that's next to its own, and never upward.
  claim before Glacier.pour(_, from, to, _) {
    -1 <= to % columns - from % columns <= 1 and 0 <= to / columns - from / columns <= 1
  }

  // Water tries each side on alternate ticks, so that it favors neither.
  side = if tick % 2 == 0 { 1 } else { -1 }
  for id in reverse 0..cell_count {
    if glacier.cells[id].water > 0 { run_off(edit glacier, id, side) }
  }
}

fn run_off(edit glacier: Glacier, id: CellId, side: Int) {
  claim glacier.units() == old glacier.units()
  claim glacier.is_as_open_as(old glacier) and glacier.has_kept_ice_of(old glacier)

  if neighbor(id, 0, 1) is some(below) { glacier.pour(id, below, capacity) }

  // Water can't squeeze between two solid cells that meet at a corner.
  beside = neighbor(id, side, 0) else return
  if glacier.is_solid(beside) { return }
  if neighbor(id, side, 1) is some(downhill) { glacier.pour(id, downhill, capacity) }

  // Rounding up keeps the last unit moving, so that a flat floor drains dry.
  excess = glacier.cells[id].water - glacier.cells[beside].water
  if excess > 0 { glacier.pour(id, beside, (excess + 1) / 2) }
}

// New ice closes in right up to the tongue's body, but leaves the cells that it's lying in.
pub fn refreeze(edit glacier: Glacier, tongue: Tongue, tick: Size) {
  claim glacier.units() == old glacier.units()
  claim if tongue.is_clear_of(old glacier) { tongue.is_clear_of(glacier) }
  claim glacier.has_kept_ice_of(old glacier)

  // New ice is never thinner than the old.
  claim every id in 0..cell_count {
    glacier.cells[id] == (old glacier.cells)[id] or glacier.cells[id].ice >= rime_units
  }

  for id in due_to_freeze(glacier, tick) {
    invariant every other in 0..cell_count {
      glacier.cells[other].units() == (old glacier.cells)[other].units()
    }

    is_by_the_tip = grid.center(id).is_within(lick_radius, tongue.tip())
    if not is_by_the_tip and not tongue.overlaps(id) { glacier.freeze(id) }
  }
}

// Each cell is looked at once in this many ticks, which is a round.
const round_ticks = 20

// The cells whose water is due to freeze on this tick.
fn due_to_freeze(glacier: Glacier, tick: Size) -> List<CellId> {
  claim every id in result { glacier.cells[id].water >= rime_units }

  var due = List<CellId>()
  for id in tick % round_ticks..cell_count by round_ticks {
    is_its_turn = (tick / round_ticks + stagger(id)) % rounds_to_freeze(glacier.cells[id]) == 0
    if is_its_turn and is_pooled_on_ice(glacier, id) { due.push(id) }
  }

  due
}

fn rounds_to_freeze(cell: Cell) -> Int {
  if cell.chill > 20 { 4 } else if cell.ground == :salt { 24 } else { 8 }
}

// Neighboring cells take their turns at unrelated times, so that new ice grows unevenly.
fn stagger(id: CellId) -> Size { id * id % 97 }

// A pool freezes inward from its floor and its walls. A trickle is too thin to freeze.
fn is_pooled_on_ice(glacier: Glacier, id: CellId) -> Bool {
  if glacier.cells[id].water < rime_units { return false }
  is_wall(glacier, id, 0, 1) or is_wall(glacier, id, -1, 0) or is_wall(glacier, id, 1, 0)
}

fn is_wall(glacier: Glacier, id: CellId, across: Int, down: Int) -> Bool {
  glacier.is_solid(neighbor(id, across, down) else return true)
}

// The ice and its meltwater. Water is counted in whole units, and only `melt`, `freeze` and `pour`
// can change a cell.
import ./grid { CellId, cell_count }

// The most units that a cell can hold.
pub const capacity = 40

// The old ice is rime, which is mostly air. So its meltwater fills only the bottom of a tunnel, and
// refreezes into ice that takes longer to lick through.
pub const rime_units = 12

pub type Units = Int where 0 <= it <= capacity
pub type Ground = plain | salt | rock

// How deep a place is in a cold pocket, from 0 outside to 100 at its heart.
pub type Chill = Int where 0 <= it <= 100

pub data Cell {
  ice: Units = 0,
  water: Units = 0,
  ground: Ground = :plain,
  chill: Chill = 0,
  has_refrozen: Bool = false,
} where ice + water <= capacity

pub fn Cell.units(self) -> Int { @ice + @water }

pub fn Cell.is_solid(self) -> Bool { @ice > 0 or @ground == :rock }

// Water that has refrozen in a vein is like any other refrozen ice.
pub fn Cell.is_old_salt(self) -> Bool { @ground == :salt and not @has_refrozen }

// How much more water could run in.
pub fn Cell.room(self) -> Units {
  if @is_solid() { 0 } else { capacity - @water }
}

pub type Glacier { pub readonly cells: List<Cell> }
  claim @cells.size == cell_count
  claim every method { @units() == old @units() }
  // A boulder never melts, and nor does any other rock.
  claim every method {
    every id in 0..cell_count { @cells[id].ground == (old @cells)[id].ground }
  }

pub fn Glacier.new(cell_at: fn(CellId) -> Cell) -> Glacier {
  Glacier { cells: List.filled_by(cell_count, id => cell_at(id)) }
}

// All the water that there is, frozen or not.
pub fn Glacier.units(self) -> Int { @cells.sum(cell => cell.units()) }

pub fn Glacier.is_solid(self, id: CellId) -> Bool { @cells[id].is_solid() }

// Whether every cell that was open in `earlier` still is.
pub spec fn Glacier.is_as_open_as(self, earlier: Glacier) -> Bool {
  every id in 0..cell_count {
    if @is_solid(id) { earlier.is_solid(id) }
  }
}

// Whether no cell has less ice than it had in `earlier`.
pub spec fn Glacier.has_kept_ice_of(self, earlier: Glacier) -> Bool {
  every id in 0..cell_count { @cells[id].ice >= earlier.cells[id].ice }
}

// Turns up to `most` units of a cell's ice into water.
pub fn Glacier.melt(edit self, id: CellId, most: Units) {
  claim @is_as_open_as(old self)
  claim every other in 0..cell_count { other == id or @cells[other] == (old @cells)[other] }

  edit cell = @cells[id]
  amount = min(most, cell.ice)
  cell.ice -= amount
  cell.water += amount
}

// Turns a cell's water into ice.
pub fn Glacier.freeze(edit self, id: CellId) {
  claim every other in 0..cell_count { other == id or @cells[other] == (old @cells)[other] }

  edit cell = @cells[id]
  amount = cell.water
  cell.water -= amount
  cell.ice += amount
  cell.has_refrozen = true
}

// Moves up to `most` units of water, as far as there's room for them.
pub fn Glacier.pour(edit self, from: CellId, to: CellId, most: Units) {
  claim @is_as_open_as(old self) and @has_kept_ice_of(old self)

  // Only `from` can lose water, and only `to` can gain it.
  claim every id in 0..cell_count {
    (id == from or @cells[id].water >= (old @cells)[id].water)
      and (id == to or @cells[id].water <= (old @cells)[id].water)
  }

  amount = min(most, min(@cells[from].water, @cells[to].room()))
  if amount == 0 { return }
  @cells[from].water -= amount
  @cells[to].water += amount
}
